.verdict {
  display: flex;
  flex-wrap: wrap;
  gap: 1rem 2.5rem;
  align-items: center;
  padding: 1.4rem 1.75rem;
  border-radius: 14px;
  background: var(--ink);
  color: #f6f1e7;
}

@media (max-width: 42rem) {
  .verdict { padding: 1.1rem }
}

.rate { display: grid; min-width: 14rem }
.rate span { color: #b9cbd0 }

.rate h2 {
  color: var(--group);
  font: 600 0.8rem var(--font-sans);
  letter-spacing: 0.08em;
  text-transform: uppercase;
}

.rate strong { font: 600 3.6rem / 1.15 var(--font-heading); font-variant-numeric: lining-nums }
.rate .long { font-size: min(3.6rem, 12vw) }

.reasons { display: grid; flex: 1 1 20rem; gap: 0.5rem; color: #dbe5e7 }

#offer { display: flex; gap: 0.5rem; font-size: 1.2rem; font-weight: 600 }
#offer :global(svg) { flex: none; width: 1.1em; height: 1.5em }
.bad { color: #ffab9c }
.good { color: #8fe0b0 }
.reasons p { margin: 0 }

#overbooked { margin: 0; padding: 0; list-style: none; font-weight: 600 }
#overbooked li { margin: 0 }

/* The browser holds the grids still by scrolling (see style.css), but doesn't try at the page's very
   top. So while there's no answer, this keeps them a window's height down. On a phone they already
   are. */
.no-answer {
  display: grid;
  gap: 0.75rem;
  place-content: center;
  border: 1px dashed var(--input);
  border-radius: 14px;
}

.no-answer .row { justify-content: center }

@media screen and (width > 42rem) {
  .no-answer { min-height: calc(100dvh - 20rem) }
}
