.verdict {
  display: grid;
  grid-template-columns: minmax(0, 1fr) minmax(0, 2.2fr);
  align-items: center;
  gap: 1rem 2.5rem;
  padding: 2rem var(--margin);
  background: linear-gradient(#f4d9a0, var(--paper));
}

figure { margin: 0; text-align: center }

svg { width: 100%; max-width: 19rem; overflow: visible }

figcaption { color: inherit; font-size: 1.05rem; font-style: italic }

.secret {
  margin: 0;
  color: #9a3322;
  font-weight: bold;
  letter-spacing: 0.08em;
  text-transform: uppercase;
}

h2 {
  margin: 0.25rem 0 0.75rem;
  outline: none;
  font-size: clamp(1.7rem, 4vw, 2.6rem);
  line-height: 1.1;
}

.totals {
  display: grid;
  grid-template-columns: repeat(5, auto);
  justify-content: space-between;
  gap: 0.5rem 1rem;
  margin: 1rem 0 0.75rem;
  padding: 0.75rem 0;
  border-block: 1px solid var(--rule);
}

.totals div { display: block }

dt { color: inherit; font-size: 0.95rem }

dd { margin: 0; font-size: 2rem; font-weight: bold; line-height: 1.1 }

.low { color: var(--low) }
.high { color: var(--high) }

.working { margin: 0; color: var(--muted-foreground); font-size: 0.95rem }

@media (max-width: 40em) {
  .verdict { grid-template-columns: 100%; padding-block: 1.25rem }
  svg { max-width: 11rem }
  .totals { grid-template-columns: 1fr 1fr }
}

@media (max-width: 16em) {
  .totals { grid-template-columns: 100% }
}
