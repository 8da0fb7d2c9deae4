.unkept { margin: 0.25rem 0 0; color: var(--destructive); font-size: 0.875rem }
