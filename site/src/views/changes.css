.nights { --color: var(--lost); display: inline-flex; flex-wrap: wrap; gap: 2px; vertical-align: middle }
.nights.gained { --color: var(--gained) }

.nights span {
  min-width: 2.2rem;
  border: 1px solid var(--color);
  border-radius: 4px;
  background: var(--color);
  color: var(--card);
  font-size: 0.75rem;
  font-weight: 600;
  line-height: 1.25rem;
  text-align: center;
}

.nights .outside {
  border-style: dashed;
  background: color-mix(in oklab, var(--color) 14%, var(--card));
  color: var(--foreground);
}

/* These two columns sort as numbers, but read as words. */
section :global(:is(th, td):nth-child(-n + 2)) { text-align: start }
section :global(th:nth-child(-n + 2) button) { flex-direction: row; justify-content: start }

/* On a phone a long stay's nights wrap, so that its profit isn't pushed out of sight. */
@media (max-width: 42rem) {
  section :global(:is(th, td)) { padding-inline: 0.25rem; font-size: 0.8rem }
  .nights span { min-width: 1.8rem; font-size: 0.68rem }
}
