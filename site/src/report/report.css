/* Views from other files fill the workings and the row of buttons, and are reached by :global. */

.workings {
  display: grid;
  grid-template-columns: repeat(auto-fit, minmax(min(20rem, 100%), 1fr));
  gap: 1.5rem 3rem;
}

.workings :global(h3) { margin: 0 0 0.5rem; font-size: 1.5rem }
.workings :global(svg) { display: block; width: 100%; max-width: 32rem }
.workings :global(p) { margin: 0.75rem 0 0 }

.report > section > .left-out { margin: 1rem 0 0; font-style: italic }

.next { display: flex; flex-wrap: wrap; align-items: center; gap: 0.75rem; overflow-wrap: anywhere }
.next :global(button) { min-height: 3rem; padding-block: 0.4rem; font-size: 1.1rem }
.next :global(.remove) { color: var(--muted-foreground); font-size: 1rem }

@media (max-width: 40em) {
  .next :global(button) { width: 100% }
}
