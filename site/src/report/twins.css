header, .heading {
  display: flex;
  flex-wrap: wrap;
  align-items: start;
  justify-content: space-between;
  gap: 0.5rem 1rem;
}

header { align-items: center; margin-bottom: 1rem }

h3 { margin: 0; font-size: 1.5rem }

ol {
  display: grid;
  grid-template-columns: repeat(auto-fill, minmax(min(22rem, 100%), 1fr));
  gap: 1.25rem;
  margin: 0;
  padding: 0;
  list-style: none;
}

.twins {
  display: grid;
  grid-template-columns: 1fr 1fr;
  gap: 0.75rem 1rem;
  margin: 0;
  padding: 1rem;
  border: 1px solid var(--rule);
  border-radius: 12px;
  background: #fffcf4;
}

.heading { grid-column: 1 / -1 }

h4 { flex: 1 1 7rem; margin: 0; font-size: 1.2rem }

small { display: block; font-size: 0.95rem; font-weight: normal }

.gain {
  margin: 0;
  padding: 0.15rem 0.7rem;
  border-radius: 1rem;
  background: #e9e4d6;
  white-space: nowrap;
}

.gain.won { background: var(--gold) }

figure { margin: 0; text-align: center }

svg { display: block; width: 100% }

figcaption { display: grid; margin-top: 0.3rem; color: inherit; font-size: 1rem; line-height: 1.3 }

.low b { color: var(--low) }
.high b { color: var(--high) }

@media (max-width: 640px) {
  .twins { gap: 0.5rem; padding: 0.75rem calc(0.75 * var(--gutter)) }
  h4 { font-size: 1.05rem }
  figcaption, small, .gain { font-size: 0.85rem }
}
