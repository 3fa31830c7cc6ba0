.actions { display: flex; flex-wrap: wrap; gap: 0.5rem }
.actions button { flex: auto }
.pencil { flex-wrap: nowrap }
.pencil button { padding-inline: 0.5rem; touch-action: manipulation }
.actions button[aria-pressed=true] { background-color: var(--foreground); color: var(--paper) }

@media (width < 46rem), (height < 30rem) {
  /* There's one row of buttons. Pencil keeps its place, and the two pairs take turns beside it. */
  .actions { --pencil-width: 3.4rem; flex-wrap: nowrap; gap: 0.35rem }
  .actions button { flex-direction: column; gap: 0.1rem; min-height: 2.5rem; padding: 0 0.25rem; font-size: 0.8rem; line-height: 1.1 }
  .pencil > :first-child { flex: 0 0 var(--pencil-width) }
  .real { margin-inline-start: calc(var(--pencil-width) + 0.35rem); container-type: inline-size }
  .out-of-turn { display: none }
}

/* On a still smaller screen, the words take two lines in place of an icon. */
@container (width < 11.25rem) {
  .real button { white-space: normal }
  .real :global(svg) { display: none }
}

/* Upright, both rows leave their sheet for one cell of the page's grid, under the caption. */
@media (width < 46rem) {
  .actions { position: absolute; inset: 0; grid-area: 4 / 2 / 5 / 3 }
}

/* There they stand on the wall, and need a color of their own. */
@media (width < 40rem), (width < 46rem) and (height >= 30rem) {
  .actions button { background-color: var(--paper); box-shadow: 0 1px 2px #0003 }
}

/* Sideways, they share the first row of their sheet. */
@media (height < 30rem) and (width >= 40rem) {
  .actions { position: static; grid-area: 1 / 1 }
}
