dl { display: block }
dl > div { display: flex; gap: 1rem; justify-content: space-between; padding: 0.3rem 0 }
dt, dd { margin: 0; color: inherit; font: inherit }
dd { font-variant-numeric: tabular-nums; white-space: nowrap }
.total { margin-bottom: 0.6rem; border-top: 1px solid var(--input); font-weight: 600 }

dl > .answer {
  align-items: baseline;
  margin: 0 -0.75rem;
  padding: 0.5rem 0.75rem;
  border-radius: 8px;
  background: color-mix(in oklab, var(--group) 24%, var(--card));
  font-weight: 600;
}

.answer dd { font-size: 1.2rem }
