.book { width: min(56rem, 100vw - 1.5rem); max-width: none }
header .total { margin: 0; white-space: nowrap }

.chapters { display: grid; grid-template-columns: repeat(auto-fit, minmax(min(14rem, 100%), 1fr)); gap: 1.2rem 1.5rem }
.chapters h3 { margin: 0 0.6rem 0.3rem }

.entry {
  display: grid;
  grid-template-columns: 1fr auto;
  align-items: center;
  gap: 0 0.5rem;
  width: 100%;
  padding: 0.5rem 0.6rem;
  border-bottom: 1px dotted #8888;
  border-radius: 0;
  text-align: start;
}

.entry:hover { background: #8882 }
.entry[aria-current] { background: light-dark(#ffc83d40, #ffc83d1a) }
.entry b { font: 700 1.05rem / 1.25 var(--font-heading) }
.entry :global(.stars) { grid-area: 1 / 2 / 3; font-size: 1rem }
.detail { color: var(--muted-foreground); font-size: 0.85rem }

form { display: grid; align-content: start; gap: 0.5rem }
form p { margin: 0; font-size: 0.85rem }
.field { display: flex; gap: 0.5rem }
.field input { min-width: 0 }
