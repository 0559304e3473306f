span { display: flex; justify-content: center; gap: 0.1em }
i { display: flex; color: #c4b59c }
i :global(svg) { width: 1em; height: 1em; stroke-width: 1.5 }
.earned { color: #7a5210 }
.earned :global(svg) { fill: var(--brass) }
