.habits { padding-inline: 0.6rem }
h2 { padding: 0 0.55rem 0.3rem }
ul { display: grid; grid-template-columns: repeat(auto-fill, minmax(min(17rem, 100%), 1fr)); margin: 0; padding: 0; list-style: none }

li { display: flex; align-items: center; gap: 0.7rem; margin: 0; padding: clamp(0.2rem, 6dvh - 2.4rem, 0.6rem) 0.55rem; border-radius: 10px; transition: background 0.15s }
.current { background: color-mix(in srgb, var(--tint) 35%, transparent) }

p { flex: 1; margin: 0; font-size: 0.85rem; line-height: 1.3 }
b { display: block; font: 700 1rem / 1.2 var(--font-heading) }

.chip {
  display: flex;
  flex: none;
  align-items: center;
  gap: 0.15rem;
  padding: 0.3rem 0.4rem 0.3rem 0.5rem;
  border-radius: 9px;
  background: var(--tint);
  box-shadow: 0 3px 0 color-mix(in srgb, var(--tint) 45%, var(--tint-dark));
  color: var(--ink);
  font: 700 1.2rem var(--font-digits);
}

.chip :global(svg) { width: 0.95rem; height: 0.95rem; color: var(--tint-dark) }

li > svg { flex: none; width: 2.2rem }
rect { fill: #88888830; transition: fill 0.3s }
.moved { fill: color-mix(in srgb, var(--tint) 60%, var(--tint-dark)) }
circle { fill: var(--foreground) }
