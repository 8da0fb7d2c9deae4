.request {
  display: grid;
  grid-template-columns: repeat(auto-fit, minmax(min(100%, 15rem), 1fr));
  gap: 1.25rem 2rem;
  align-content: start;
}

fieldset {
  display: grid;
  grid-template-columns: repeat(2, minmax(0, 1fr));
  gap: 0.75rem;
  align-content: start;
  align-items: start;
  margin: 0;
  padding: 0;
  border: 0;
}

legend {
  margin-bottom: 0.6rem;
  padding: 0;
  font: 600 1.15rem var(--font-heading);
}

.whole-row { grid-column: 1 / -1 }
.stay { display: grid; grid-template-columns: minmax(0, 1fr) 4.5rem; gap: 0.75rem }
input { min-width: 0; width: 100% }
input:invalid { border-color: var(--destructive); color: var(--destructive) }
