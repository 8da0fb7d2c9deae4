/* Its cell has padding already, and with both, a phone would cut off the figure that's selected. */
input { padding-inline: 0 }

.unkept { margin: 0.25rem 0 0; color: var(--destructive); font-size: 0.875rem }
