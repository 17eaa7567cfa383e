/* The data table draws most of these elements, so they're reached by :global. */

.days { max-width: 46rem }

/* The table's own widths would be in pixels, and wouldn't grow with the text. */
.days :global(table) { min-width: 0 }
.days :global(th:nth-child(1)) { width: 12rem }
.days :global(th:nth-child(2)) { width: 6.5rem }
.days :global(th:is(:nth-child(3), :nth-child(4))) { width: 5.25rem }
.days :global(th:nth-child(5)) { width: 8.75rem }

/* A card has no room for its column of labels, so each figure goes under its own. */
@media (max-width: 19em) {
  .days :global(td:not(:first-child)) { padding-inline-start: 0 }
  .days :global(td)::before { position: static; float: none; width: auto; margin-inline: 0 }
}

.days :global(label) { flex-wrap: wrap }
.days :global(select) { flex: auto; height: auto; white-space: normal }

/* A day's number is a name, and may have a note after it. */
.days :global(:is(th, td):first-child) { text-align: start }

.days :global(:is(table, thead, tr, th, td)), .days { --row-background: var(--paper); background: var(--paper) }

.days [aria-current="true"] { font-weight: bold; text-decoration: none }
