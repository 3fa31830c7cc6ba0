.outlook { display: flex; align-items: center; gap: 1rem }
p { margin: 0.2rem 0 0 }

.miniature {
  display: grid;
  flex: none;
  grid-template: repeat(4, 1.75rem) / repeat(3, 2rem);
  gap: 5px;
  padding: 8px;
  border-radius: 12px;
  background: #3a2226;
}

span { display: grid; place-items: center; border-radius: 6px; background: var(--tint); color: var(--ink); font: 700 1rem var(--font-digits) }
.blank { background: #ffffff14 }
.far { background: #ffffff14; color: color-mix(in srgb, var(--tint) 70%, #3a2226) }
.finger { outline: 2px solid white; outline-offset: 2px }
.wanted { box-shadow: 0 0 0 2.5px var(--gold) }

/* Upright on a phone there's only room for the picture, and the caption has the same words. */
@media (width < 46rem) {
  .outlook { flex-direction: column; gap: 0.1rem; padding: 0; background: none; box-shadow: none }
  h2.eyebrow { font-size: 0.6rem; letter-spacing: 0.04em }
  p { display: none }
  .miniature { grid-template: repeat(4, 1.2rem) / repeat(3, 1.35rem); gap: 3px; padding: 5px; border-radius: 9px }
  span { border-radius: 4px; font-size: 0.8rem }
  .finger { outline-width: 1.5px; outline-offset: 1px }
  .wanted { box-shadow: 0 0 0 2px var(--gold) }
}
