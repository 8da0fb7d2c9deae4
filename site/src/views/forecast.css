b { font-weight: 600 }
.wanted { color: var(--muted-foreground) }
.over { color: var(--destructive); font-weight: 600 }

section :global(:is(th, td)) { padding-inline: 0.5rem }
section :global(:is(th, td):first-child) { text-align: start }
section :global(td:not(:first-child)) { position: relative; border-inline-start: 1px solid var(--border) }

/* Busier cells are shaded more deeply. */
.arrivals::before {
  content: "";
  position: absolute;
  inset: 2px;
  border-radius: 3px;
  background: var(--kept);
  opacity: calc(var(--share) * 0.004);
}

.arrivals.none { color: var(--muted-foreground) }

/* A press on a cell gives the grid the focus. If the page then scrolled to show all of it, other
   rows would slide under the pointer and be selected, and typing would change the wrong day. */
section :global([role="grid"]) { scroll-margin-block: -20rem }

.every-night :global(label) { display: flex; flex-wrap: wrap; gap: 0.6rem; align-items: center }
.row { align-items: center }
.row > * { align-self: center; margin-block: 0 }
.every-night :global(.input) { width: 5rem }
