#reading { color: var(--muted-foreground); font-size: 0.85rem; white-space: nowrap }

#reading.active {
  position: sticky;
  top: 0;
  z-index: 1;
  background: var(--card);
  color: var(--foreground);
  font-weight: 600;
}

.pair {
  display: grid;
  grid-template-columns: repeat(auto-fit, minmax(min(100%, 22rem), 1fr));
  gap: 1.5rem 2.5rem;
  container-type: inline-size;
  overflow-x: auto;
}

.pair:has(.long) { grid-template-columns: minmax(0, 1fr) }

/* Each night has room for its labels. If that's too wide, the two charts scroll together. */
figure { margin: 0; min-width: calc(var(--nights) * 2.25rem) }

figcaption {
  position: sticky;
  left: 0;
  width: fit-content;
  margin: 0;
  color: inherit;
  font-size: 1rem;
  font-weight: 600;
}

svg { display: block; width: 100%; height: 17rem }
.long svg { height: 12rem }

ol {
  display: grid;
  grid-auto-columns: minmax(0, 1fr);
  grid-auto-flow: column;
  margin: 0.25rem 0;
  padding: 0;
  list-style: none;
  text-align: center;
  line-height: 1.25;
}

li { margin: 0 }
ol li { display: grid }
ol b { font-weight: 500 }
.counts { color: var(--muted-foreground); font-variant-numeric: tabular-nums }
.counts small { min-height: 1.25em; color: inherit; font-size: 0.68rem; text-transform: uppercase }
.counts .full { color: var(--foreground) }
.counts .full * { font-weight: 700 }
.days small { color: var(--muted-foreground); font-size: 0.72rem }
.days .outside { color: var(--muted-foreground); font-style: italic }

@container (max-width: 40rem) {
  .long { min-width: calc(var(--nights) * 1.5rem) }
  .long ol { font-size: 0.62rem }
  .long .counts small { font-size: 0.5rem }
  .long .days small { display: none }
}

.booked { --color: var(--booked) }
.kept { --color: color-mix(in oklab, var(--kept) var(--depth, 55%), var(--card)) }
.lost { --color: var(--lost) }
.gained { --color: var(--gained) }
.group { --color: var(--group) }

/* Longer stays are darker. */
.nights-1 { --depth: 32% }
.nights-2 { --depth: 44% }
.nights-3 { --depth: 56% }
.nights-4 { --depth: 68% }
.nights-5 { --depth: 80% }
.nights-6, .nights-7 { --depth: 92% }

svg * { vector-effect: non-scaling-stroke }
.capacity { --color: var(--secondary); fill: var(--color) }
.ribbon { fill: var(--color); stroke: var(--card); stroke-width: 0.75; transition: opacity 0.15s }
svg:has(.ribbon:hover) .ribbon:not(:hover) { opacity: 0.4 }
.ribbon:focus { outline: none }
.ribbon:focus-visible { stroke: var(--foreground); stroke-width: 2 }
svg:has(.ribbon:focus-visible) .ribbon:not(:focus-visible) { opacity: 0.4 }

.emptied {
  fill: color-mix(in oklab, var(--lost) 16%, var(--card));
  stroke: var(--lost);
  stroke-dasharray: 3 2;
}

.key {
  display: flex;
  flex-wrap: wrap;
  gap: 0.3rem 1.25rem;
  margin: 0;
  padding: 0;
  color: var(--muted-foreground);
  font-size: 0.85rem;
}

.key li { display: flex; gap: 0.4rem; align-items: center }
.key i { width: 1.1rem; height: 0.7rem; border-radius: 2px; background: var(--color) }

.key .emptied {
  border: 1px dashed var(--lost);
  background: color-mix(in oklab, var(--lost) 16%, var(--card));
}
