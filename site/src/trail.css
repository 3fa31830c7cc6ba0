/* The button's words take two lines, since a row of its own would push the look-ahead picture off a
   laptop's screen. */
.presses { display: flex; align-items: start; gap: 4px }
.copy { flex: 0 0 3.5rem; min-width: 0; height: auto; min-height: 1.65rem; padding: 0.1rem 0; border-radius: 7px; font-size: 0.7rem; line-height: 1.05; white-space: normal }

/* It scrolls by whole pixels, so it has one to spare under its last row. */
.trail { display: flex; flex: 1; flex-wrap: wrap; gap: 4px; max-height: calc(6rem + 1px); margin: 0 0 -1px; padding: 0 0 1px; overflow-y: auto; list-style: none }

.trail li {
  display: grid;
  place-items: center;
  width: 1.65rem;
  height: 1.65rem;
  margin: 0;
  border: 1px solid var(--tint-dark);
  border-radius: 7px;
  background: var(--tint);
  color: var(--ink);
  font: 700 0.9rem var(--font-digits);
}

.trail .over { border-radius: 50%; opacity: 0.7 }
.trail .pencilled { rotate: -7deg; scale: 0.89; border: 2px dotted currentColor; background: none; color: var(--foreground); font-style: italic; font-weight: 400 }
.trail .unused { border: 1px dashed var(--muted-foreground) }

@media (width < 46rem), (height < 30rem) {
  /* The list keeps its whole width, and the button goes under it. */
  .presses { display: contents }
  .copy { min-height: 2.5rem; border-radius: var(--radius); font-size: 0.8rem }
}

@media (height < 30rem) and (width >= 40rem) {
  /* Sideways, the list is on the first screen, so its button comes last, and pushes nothing off. */
  .copy { order: 1 }
}
