.prices {
  display: flex;
  flex-wrap: wrap;
  align-items: center;
  justify-content: space-evenly;
  gap: 1.25rem;
  margin: 0;
  padding: 0.75rem 1.5rem;
  list-style: none;
  background: var(--wood);
  color: #e9d5b2;
}

li {
  display: grid;
  justify-items: center;
  margin: 0;
  text-align: center;
  line-height: 1.25;
}

svg { width: 3.25rem }

b {
  display: block;
  color: var(--gold);
  font-size: 1.1rem;
  white-space: nowrap;
}

@media (max-width: 640px), (max-height: 560px) {
  .prices { gap: 0.5rem; padding: 0.4rem 0.5rem }
  li { grid-auto-flow: column; align-items: center; gap: 0.3rem; text-align: start; font-size: 0.85rem }
  svg { width: 2.1rem }
  b { font-size: 0.95rem }
}
