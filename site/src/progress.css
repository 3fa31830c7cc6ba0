.progress { display: grid; gap: 0.8rem }
dl { display: flex; justify-content: space-between; margin: 0 }
dt { color: var(--muted-foreground); font-size: 0.8rem }
dd { margin: 0; font: 700 1.4rem / 1.2 var(--font-digits) }
dd :global(.stars) { font-size: 0.9rem }
small { margin-top: -0.4rem; text-align: center }
