.nights { --color: var(--lost); display: inline-flex; gap: 2px; vertical-align: middle }
.nights.gained { --color: var(--gained) }

.nights span {
  min-width: 2.2rem;
  border: 1px solid var(--color);
  border-radius: 4px;
  background: var(--color);
  color: var(--card);
  font-size: 0.75rem;
  font-weight: 600;
  line-height: 1.25rem;
  text-align: center;
}

.nights .outside {
  border-style: dashed;
  background: color-mix(in oklab, var(--color) 14%, var(--card));
  color: var(--foreground);
}

/* These two columns sort as numbers, but read as words. */
section :global(:is(th, td):nth-child(-n + 2)) { text-align: start }
section :global(th:nth-child(-n + 2) button) { flex-direction: row; justify-content: start }
