section { --shade: var(--kept) }

.every-night :global(label) { display: flex; flex-wrap: wrap; gap: 0.6rem; align-items: center }
.row > :global(*) { align-self: center; margin-block: 0 }
.every-night :global(.input) { width: 5rem }
