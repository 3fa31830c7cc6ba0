.note { position: relative; rotate: -1deg; border-radius: 3px }

/* A strip of tape holds the note to the wall. */
.note::before {
  content: "";
  position: absolute;
  inset: -0.65rem 36% auto;
  height: 1.3rem;
  rotate: 2deg;
  background: #8fc4c2b3;
}

h2 { margin: 0.15rem 0 0; font: 700 1.6rem / 1.15 var(--font-heading) }
.target { margin: 0; color: var(--primary-text); font: 700 2.5rem / 1.3 var(--font-digits); letter-spacing: 0.08em }
.reason { margin: 0 }

.progress { display: grid; gap: 0.8rem }
dl { display: flex; justify-content: space-between; margin: 0 }
dt { color: var(--muted-foreground); font-size: 0.8rem }
dd { margin: 0; font: 700 1.4rem / 1.2 var(--font-digits) }
dd :global(.stars) { font-size: 0.9rem }

/* The button's words take two lines, since a row of its own would push the look-ahead picture off a
   laptop's screen. */
.presses { display: flex; align-items: start; gap: 4px }
.copy { flex: 0 0 3.5rem; min-width: 0; height: auto; min-height: 1.65rem; padding: 0.1rem 0; border-radius: 7px; font-size: 0.7rem; line-height: 1.05; white-space: normal }

/* It scrolls by whole pixels, so it has one to spare under its last row. */
.trail { display: flex; flex: 1; flex-wrap: wrap; gap: 4px; max-height: calc(6rem + 1px); margin: 0 0 -1px; padding: 0 0 1px; overflow-y: auto; list-style: none }

.trail li {
  display: grid;
  place-items: center;
  width: 1.65rem;
  height: 1.65rem;
  margin: 0;
  border: 1px solid var(--tint-dark);
  border-radius: 7px;
  background: var(--tint);
  color: var(--ink);
  font: 700 0.9rem var(--font-digits);
}

.trail .over { border-radius: 50%; opacity: 0.7 }
.trail .pencilled { rotate: -7deg; scale: 0.89; border: 2px dotted currentColor; background: none; color: var(--foreground); font-style: italic; font-weight: 400 }
.trail .unused { border: 1px dashed var(--muted-foreground) }
.actions { display: flex; flex-wrap: wrap; gap: 0.5rem }
.actions button { flex: auto }
.pencil { flex-wrap: nowrap }
.pencil button { padding-inline: 0.5rem; touch-action: manipulation }
.actions button[aria-pressed=true] { background-color: var(--foreground); color: var(--paper) }
small { margin-top: -0.4rem; text-align: center }

@media (width < 46rem), (height < 30rem) {
  .note { display: grid; grid-template-columns: 1fr auto; align-content: center; align-self: stretch; column-gap: 0.5rem; padding: 0.3rem 0.7rem; rotate: none }
  .note::before { top: -0.3rem; height: 0.6rem }
  .note .eyebrow { font-size: 0.65rem; line-height: 1.3 }
  .note h2 { grid-row: 2; margin: 0; font-size: 1rem }
  .target { grid-area: 1 / 2 / 3; align-self: center; font-size: 1.35rem; letter-spacing: 0.04em }
  .reason { grid-column: 1 / 3; font-size: 0.75rem; line-height: 1.25 }

  /* The list keeps its whole width, and the button goes under it. */
  .presses { display: contents }
  .copy { min-height: 2.5rem; border-radius: var(--radius); font-size: 0.8rem }

  /* There's one row of buttons. Pencil keeps its place, and the two pairs take turns beside it. */
  .actions { --pencil-width: 3.4rem; flex-wrap: nowrap; gap: 0.35rem }
  .actions button { flex-direction: column; gap: 0.1rem; min-height: 2.5rem; padding: 0 0.25rem; font-size: 0.8rem; line-height: 1.1 }
  .pencil > :first-child { flex: 0 0 var(--pencil-width) }
  .real { margin-inline-start: calc(var(--pencil-width) + 0.35rem); container-type: inline-size }
  .pencilling .real, .progress:not(.pencilling) .for-plan { display: none }
}

/* On a still smaller screen, the words take two lines in place of an icon. */
@container (width < 11.25rem) {
  .real button { white-space: normal }
  .real :global(svg) { display: none }
}

/* Upright, the buttons stand on the wall (style.css). */
@media (width < 40rem), (width < 46rem) and (height >= 30rem) {
  .actions button { background-color: var(--paper); box-shadow: 0 1px 2px #0003 }
}

/* Sideways, the note is narrower, and the name needs a line to itself. */
@media (height < 30rem) and (width >= 40rem) {
  .note { min-height: 7rem }
  .note h2 { grid-column: 1 / 3 }
  .target { grid-row: 1 }

  /* The list is on the first screen here, so its button comes last, and pushes nothing off. */
  .copy { order: 1 }
}
