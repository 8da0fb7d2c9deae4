.options { display: grid; grid-template-columns: repeat(7, minmax(0, 1fr)) }

button {
  --color: var(--kept);
  display: grid;
  grid-template-columns: minmax(0, 1fr);
  gap: 0.5rem;
  justify-items: stretch;
  height: auto;
  padding: 0.6rem 0;
  border-radius: 10px;
  text-align: center;
}

button:hover { background: var(--muted) }
.meets-offer { --color: var(--gained) }

button[aria-pressed="true"] {
  background: color-mix(in oklab, var(--group) 18%, var(--card));
  box-shadow: inset 0 0 0 2px var(--group);
}

.when, .price { display: grid; line-height: 1.3 }

/* Each date has a line for its week's mark, so that the bars stay level. */
.when { grid-template-rows: auto auto 1rem }
.week { color: var(--primary); font-size: 0.75rem; font-weight: 600; white-space: nowrap }

b { font-weight: 600 }
strong { font-size: 1.1rem; font-variant-numeric: tabular-nums; overflow-wrap: anywhere }
.meets-offer strong { color: var(--success) }
small { color: var(--muted-foreground) }

.gauge { position: relative; height: 5.5rem }

.bar {
  position: absolute;
  inset: calc(100% - var(--share) * 1%) 28% 0;
  border-radius: 4px 4px 0 0;
  background: var(--color);
  transition: inset 0.2s;
}

.offer {
  position: absolute;
  inset: auto 0 calc(var(--share) * 1%);
  border-top: 1.5px dashed var(--foreground);
}

/* On a phone each date is a row, and its bar lies on its side. */
@media (max-width: 42rem) {
  .options { grid-template-columns: minmax(0, 1fr) }
  button { grid-template-columns: 4.5rem minmax(0, 1fr) 5.5rem; padding: 0 0.5rem; text-align: start }
  .when { grid-template-rows: none }
  .price { text-align: end }
  .gauge { height: 3.75rem }
  .bar { inset: 34% calc(100% - var(--share) * 1%) 34% 0; border-radius: 0 4px 4px 0 }

  .offer {
    inset: 0 auto 0 calc(var(--share) * 1%);
    border-top: 0;
    border-left: 1.5px dashed var(--foreground);
  }
}
