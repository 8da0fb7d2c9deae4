.other-week { display: flex; gap: 0.5rem; margin: 0; font-weight: 600 }
.other-week :global(svg) { flex: none; width: 1.1em; height: 1.5em; color: var(--group) }
