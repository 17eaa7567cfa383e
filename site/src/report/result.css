.result {
  padding: 1.5rem var(--margin);
  background: var(--wood);
  color: var(--paper);
  text-align: center;
}

.beaten { background: #2f6f55 }

h2 {
  margin: 0 0 0.4rem;
  outline: none;
  color: inherit;
  font-size: clamp(1.9rem, 5vw, 3rem);
  line-height: 1.1;
}

p { max-width: none; margin: 0 }
