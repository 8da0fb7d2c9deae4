.day-grid :global(:is(th, td)) { padding-inline: 0.5rem }
.day-grid :global(:is(th, td):first-child) { text-align: start }
.day-grid :global(td:not(:first-child)) { position: relative; border-inline-start: 1px solid var(--border) }

/* A refusal takes the place of the grid's own news. */
.day-grid:has(.refusal) :global(.grid-news[role="status"]) { display: none }
.refusal { color: var(--destructive) }

b { font-weight: 600 }
.total { color: var(--muted-foreground) }
.over { color: var(--destructive); font-weight: 600 }

/* Busier cells are shaded more deeply, in the --shade that the grid's panel sets. */
.arrivals::before {
  content: "";
  position: absolute;
  inset: 2px;
  border-radius: 3px;
  background: var(--shade);
  opacity: calc(var(--share) * 0.004);
}

.arrivals.none { color: var(--muted-foreground) }

/* A press on a cell gives the grid the focus. If the page then scrolled to show all of it, other
   rows would slide under the pointer and be selected, and typing would change the wrong day. */
.day-grid :global([role="grid"]) { scroll-margin-block: -20rem }
