@import "stet/look";

@palette { color: #c8402e; gray: warm }

:root {
  --radius: 12px;
  --font-heading: "Iowan Old Style", "Palatino Linotype", Palatino, Georgia, serif;
  --font-digits: ui-rounded, "SF Pro Rounded", "Trebuchet MS", system-ui, sans-serif;
  --wall: light-dark(#f3e6cc, #1b2a2e);
  --wall-stripe: light-dark(#efdfc0, #1e2f34);
  --paper: light-dark(#fffaf0, #27393f);
  --secondary: light-dark(#f6eedd, #1b2a2e);
  --accent: light-dark(#f3e9d6, #142023);
  --border: light-dark(#e4d8c0, #40565d);
  --ink: #2b2023;
  --enamel: #d9503a;
  --enamel-dark: #8f2a1d;
  --gold: #ffc83d;
  --graphite: #45434a;
  --sketch-paper: #fdfcf8;
}

.tint-row { --tint: #bfe1f6; --tint-dark: #1d5c86 }
.tint-column { --tint: #fdeeb3; --tint-dark: #7d5f06 }
.tint-pad { --tint: #e3d2f7; --tint-dark: #633c9b }
.tint-trade { --tint: #ffd6c2; --tint-dark: #a0431a }
.tint-erase { --tint: #ffffff; --tint-dark: #5d5558 }
.tint-call { --tint: #8fe3ab; --tint-dark: #14633a }

body {
  background: repeating-linear-gradient(90deg, var(--wall) 0 44px, var(--wall-stripe) 44px 88px);
}

.room {
  max-width: 84rem;
  min-height: 100dvh;
  margin-inline: auto;
  padding: 0 1.5rem 1rem;
}

.room > header {
  display: flex;
  align-items: center;
  justify-content: space-between;
  gap: 0.5rem;
  height: 4.25rem;
}

h1 { margin: 0; font-size: clamp(1rem, 5.2vw, 1.9rem); white-space: nowrap }
h1 em { display: inline-block; rotate: -4deg; color: var(--primary-text) }

.notice { display: block; margin: 0; padding: 0.35rem 0.7rem }
.notice p { margin: 0 }

/* Where there's no room for both, the notice takes the title's place, so that nothing else moves. */
@media (width < 68rem), (height < 30rem) {
  h1:has(+ .notice) { position: absolute; opacity: 0; pointer-events: none }
  .notice { padding-block: 0.2rem; font-size: 0.8rem; line-height: 1.2 }
}

nav { display: flex; gap: 0.4rem }
nav button { background-color: var(--paper); box-shadow: 0 1px 2px #0003 }
nav button:hover { color: var(--primary-text) }

dialog { background: var(--paper) }
dialog header { display: flex; flex-wrap: nowrap; align-items: center; justify-content: space-between; gap: 0.8rem; margin-bottom: 1rem }
dialog h2 { margin: 0; font: 700 clamp(1.25rem, 5vw, 1.6rem) var(--font-heading) }

/* A link that couldn't be copied is shown in a toast, and may be longer than a line. */
.toasts { overflow-wrap: anywhere }

.sheet {
  padding: 1rem 1.15rem;
  border-radius: var(--radius);
  background: var(--paper);
  box-shadow: 0 1px 2px #0002, 0 6px 16px #0001;
}

.eyebrow {
  margin: 0;
  color: var(--muted-foreground);
  font: 600 0.72rem / 1.5 var(--font-sans);
  letter-spacing: 0.09em;
  text-transform: uppercase;
}

/* A wide window has two or three columns. */
main { display: grid; align-items: start; gap: 1rem 2rem; padding-top: 0.5rem }
.stage { margin-inline: auto }

@media (width >= 46rem) {
  main { grid-template-columns: minmax(0, 21rem) auto; grid-template-rows: auto auto 1fr; justify-content: center }
  .stage { grid-area: 1 / 2 / 4; width: clamp(20rem, (100dvh - 9.5rem) * 420 / 620, min(35rem, 42vw)) }
  .habits { grid-column: 1 / -1 }
}

@media (width >= 68rem) {
  main { grid-template-columns: minmax(0, 21rem) auto minmax(0, 21rem); justify-content: space-between }
  .stage { max-width: 36vw }
  .habits { grid-area: 1 / 3 / 4 }
}

/* A phone has the whole game on its first screen, and the rest below. The telephone takes the height
   that's left, and its size depends on nothing but the screen's, so the keys never shift. */
@media (width < 46rem), (height < 30rem) {
  .room { --header-height: 3.1rem; padding-inline: 0.75rem }
  .room > header { height: var(--header-height) }
  .sheet { padding: 0.7rem 0.9rem }
  h1 { font-size: clamp(1rem, 5.2vw, 1.25rem) }
  nav .wide-only { display: none }
  main { gap: 0.35rem 0.6rem; padding-top: 0.25rem }
  .stage { display: contents }
  .habits { grid-area: auto / 1 / auto / -1; margin-top: 0.25rem }

  /* Two sentences may take four lines, which have to fit in the header. */
  .notice:has(p + p) { padding: 0.05rem 0.4rem; font-size: 0.65rem; line-height: 1.1 }

  /* At the foot of the screen, a toast would cover the caption and the buttons. */
  .toasts { --toasts-inset: 0.25rem 0.75rem auto auto }
}

/* Upright, the look-ahead picture, the caption and the buttons share a strip under the telephone.
   The buttons take their cell in src/buttons.css. */
@media (width < 46rem) {
  main {
    position: relative;
    grid-template: minmax(4.75rem, auto) auto minmax(4.25rem, auto) 2.5rem / auto minmax(0, 1fr);
  }

  .note { grid-area: 1 / 1 / 2 / 3 }
  .telephone { grid-area: 2 / 1 / 3 / 3; justify-self: center; width: clamp(13.75rem, (100svh - 16.3rem) * 420 / 620, min(100%, 26rem)) }
  .outlook { grid-area: 3 / 1 / 5 / 2 }
  .caption { grid-area: 3 / 2; align-self: center }
  .progress { grid-area: 5 / 1 / 6 / 3; margin-top: 0.25rem }
}

/* Sideways, the telephone has the screen's whole height, and stands in the middle of the header. */
@media (height < 30rem) and (width >= 40rem) {
  main { grid-template: auto 1fr / minmax(0, 1fr) auto minmax(0, 1fr) }
  .notice { max-width: 30% }
  .note { grid-area: 1 / 1 }
  .outlook { grid-area: 2 / 1 }
  .caption { grid-area: 1 / 3; align-self: center }
  .progress { grid-area: 2 / 3; margin-top: 0 }

  .telephone {
    grid-area: 1 / 2 / 3;
    width: max(13.75rem, (100svh - 0.75rem) * 420 / 620);
    margin-top: calc(0.25rem - var(--header-height));
  }
}

@media (prefers-reduced-motion: reduce) {
  *, ::before, ::after { animation: none !important; transition: none !important }
}
