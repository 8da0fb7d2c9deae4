.row { --gap: 0.5rem; margin-top: 0.25rem }

button {
  height: auto;
  padding-block: 0.25rem;
  white-space: normal;
  text-align: start;
  border: 1px solid #ffffff55;
  border-radius: 2rem;
  background: #ffffff12;
  color: #f6f1e7;
}

button:hover { background: #ffffff2b }
button:focus-visible { outline-color: var(--group) }
button :global(svg) { color: var(--group) }
