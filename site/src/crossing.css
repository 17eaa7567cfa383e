.prompt, .question, form {
  display: grid;
  grid-template-columns: 100%;
  align-content: start;
  justify-items: center;
  gap: 0.6rem;
  max-width: none;
  outline: none;
  text-align: center;
}

.prompt {
  min-height: 9.25rem;
  padding: 1.5rem var(--gutter) 0;
}

.speech {
  margin: 0;
  font-size: 1.35rem;
  line-height: 1.35;
}

.speech b { color: var(--high) }

.question, form, .row { width: 100% }

.row { justify-content: center }

.question button { flex: auto; max-width: 8rem }

input {
  flex: 1 1 5.5rem;
  min-width: 0;
  max-width: 7.5rem;
  height: 3rem;
  font-size: 1.4rem;
  text-align: center;
}

.danger { margin: -0.3rem 0 0; font-size: 0.9rem }

.fuse {
  width: min(22rem, 80%);
  height: 0.75rem;
  margin-top: 1rem;
  border-radius: 1rem;
  background: var(--primary);
  animation: burn linear forwards;
}

@keyframes burn {
  to { scale: 0 1 }
}

@media (max-width: 640px), (max-height: 560px) {
  .prompt { min-height: 10.5rem; padding-block: 1.25rem 0.5rem }
  .speech { font-size: 1.15rem }
}
