.note { position: relative; rotate: -1deg; border-radius: 3px }

/* A strip of tape holds the note to the wall. */
.note::before {
  content: "";
  position: absolute;
  inset: -0.65rem 36% auto;
  height: 1.3rem;
  rotate: 2deg;
  background: #8fc4c2b3;
}

h2 { margin: 0.15rem 0 0; font: 700 1.6rem / 1.15 var(--font-heading) }
.target { margin: 0; color: var(--primary-text); font: 700 2.5rem / 1.3 var(--font-digits); letter-spacing: 0.08em }
.reason { margin: 0 }

@media (width < 46rem), (height < 30rem) {
  .note { display: grid; grid-template-columns: 1fr auto; align-content: center; align-self: stretch; column-gap: 0.5rem; padding: 0.3rem 0.7rem; rotate: none }
  .note::before { top: -0.3rem; height: 0.6rem }
  .note .eyebrow { font-size: 0.65rem; line-height: 1.3 }
  .note h2 { grid-row: 2; margin: 0; font-size: 1rem }
  .target { grid-area: 1 / 2 / 3; align-self: center; font-size: 1.35rem; letter-spacing: 0.04em }
  .reason { grid-column: 1 / 3; font-size: 0.75rem; line-height: 1.25 }
}

/* Sideways, the note is narrower, and the name needs a line to itself. */
@media (height < 30rem) and (width >= 40rem) {
  .note { min-height: 7rem }
  .note h2 { grid-column: 1 / 3 }
  .target { grid-row: 1 }
}
