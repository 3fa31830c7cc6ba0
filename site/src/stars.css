.stars { display: inline-flex; gap: 0.1em; vertical-align: middle }
.stars :global(svg) { width: 1em; height: 1em; color: #9a8f8a99 }
.stars :global(.earned) { color: #b97d00; fill: var(--gold) }
