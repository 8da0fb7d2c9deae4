@import "stet/look";

@palette { color: #1d5c6b; gray: warm }

:root {
  --font-heading: "Iowan Old Style", "Palatino Linotype", Palatino, Georgia, "Liberation Serif", serif;
  --paper: light-dark(#f7f3ec, #110f0d);
  --ink: light-dark(#14323b, #1b3b45);

  /* These five mean the same thing everywhere on the page. */
  --booked: light-dark(#6b5a9e, #a494d8);
  --kept: light-dark(#4f7f8e, #6497a6);
  --lost: light-dark(#d1432d, #f0705a);
  --gained: light-dark(#2f9460, #52c088);
  --group: #ecb445;
}

html, body { background: var(--paper) }

.page {
  display: grid;
  grid-template-columns: 17rem minmax(0, 1fr);
  gap: 1.5rem 2rem;
  align-items: start;
  max-width: 88rem;
  margin: 0 auto;
  padding: 1.5rem 2rem 3rem;
}

.masthead {
  display: flex;
  flex-wrap: wrap;
  grid-column: 1 / -1;
  gap: 0.75rem 2rem;
  align-items: center;
  justify-content: space-between;
}

.masthead h1 { font-size: clamp(1.7rem, 5vw, 2.1rem) }

aside { display: grid; gap: 1.25rem }

.dock {
  display: flex;
  align-items: center;
  padding: 0.5rem 0.5rem 0.5rem 1rem;
  border: 1px solid var(--border);
  border-radius: 14px;
  background: var(--card);
}

.dock p { display: grid; flex: 1; margin: 0; line-height: 1.25 }
.dock small { color: var(--muted-foreground) }
.dock strong { font: 600 1.35rem var(--font-heading); font-variant-numeric: lining-nums }

main > footer { max-width: 46rem; color: var(--muted-foreground); font-size: 0.85rem }

main { display: grid; grid-template-columns: minmax(0, 1fr); gap: 1.25rem }

/* A press in a grid's panel can enter a figure, or add a sentence under the forecast, which changes
   the height of what's above it. The browser then has to hold the grids still, or the click would
   miss. */
.page:has(:is(#forecast, #booked):is(:hover, :focus-within)) :is(aside, main > :not(#forecast, #booked)),
.page:has(#booked:hover) #forecast {
  overflow-anchor: none;
}

.panel {
  display: grid;
  grid-template-columns: minmax(0, 1fr);
  gap: 1rem;
  align-content: start;
  padding: 1.25rem 1.5rem;
  border: 1px solid var(--border);
  border-radius: 14px;
  background: var(--card);
}

.panel > * { margin: 0 }
.panel tr { --row-background: var(--card) }
.panel h2 { margin: 0; font: 600 1.35rem var(--font-heading) }
.panel > header p { margin: 0.15rem 0 0; color: var(--muted-foreground) }

.two-panels { display: flex; flex-wrap: wrap; gap: 1.25rem }
.two-panels > :first-child { flex: 3 1 30rem; min-width: 0 }
.two-panels > :last-child { flex: 2 1 20rem; min-width: 0 }

@media (max-width: 60rem) {
  .page { grid-template-columns: minmax(0, 1fr); padding: 1rem }
  .panel { padding: 1rem }
}

/* The rate and Undo stay in sight: under the fields if there's room, and otherwise in a bar. */
@media (width > 60rem) and (height > 44rem) {
  aside { position: sticky; top: 1rem; grid-template-rows: minmax(0, 1fr); max-height: calc(100dvh - 2rem) }

  /* The fields grow with their sentences, and then scroll. The padding is for a focus ring. */
  aside > :first-child { overflow-y: auto; margin: -4px; padding: 4px }
  .dock { position: sticky; bottom: 0.5rem }
}

@media (width <= 60rem), (height <= 44rem) {
  html { scroll-padding-bottom: 4.5rem }
  .page { padding-bottom: 5rem }
  .dock { position: fixed; inset: auto 0 0; z-index: 10; border-width: 1px 0 0; border-radius: 0 }
}

@media print {
  .dock, .masthead a { display: none }
  .panel { break-inside: avoid }
  .page { print-color-adjust: exact }
}
