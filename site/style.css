@import "stet/look";

@palette { color: #c8402e; gray: warm }

:root {
  --radius: 12px;
  --font-heading: "Iowan Old Style", "Palatino Linotype", Palatino, Georgia, serif;
  --font-digits: ui-rounded, "SF Pro Rounded", "Trebuchet MS", system-ui, sans-serif;
  --wall: light-dark(#f3e6cc, #1b2a2e);
  --wall-stripe: light-dark(#efdfc0, #1e2f34);
  --paper: light-dark(#fffaf0, #27393f);
  --ink: #2b2023;
  --enamel: #d9503a;
  --enamel-dark: #8f2a1d;
  --gold: #ffc83d;
}

.tint-row { --tint: #bfe1f6; --tint-dark: #1d5c86 }
.tint-column { --tint: #fdeeb3; --tint-dark: #7d5f06 }
.tint-pad { --tint: #e3d2f7; --tint-dark: #633c9b }
.tint-trade { --tint: #ffd6c2; --tint-dark: #a0431a }
.tint-erase { --tint: #ffffff; --tint-dark: #5d5558 }
.tint-call { --tint: #8fe3ab; --tint-dark: #14633a }

body {
  background: repeating-linear-gradient(90deg, var(--wall) 0 44px, var(--wall-stripe) 44px 88px);
}

.room {
  max-width: 76rem;
  min-height: 100dvh;
  margin-inline: auto;
  padding: 0 1.5rem 1rem;
}

.room > header {
  display: flex;
  align-items: center;
  justify-content: space-between;
  gap: 0.5rem;
  height: 4.25rem;
}

h1 { margin: 0; font-size: clamp(1.15rem, 4.6vw, 1.9rem); white-space: nowrap }
h1 em { display: inline-block; rotate: -4deg; color: var(--primary-text) }

.stage { width: clamp(20rem, (100dvh - 9.5rem) * 420 / 620, 32rem); margin-inline: auto }

@media (prefers-reduced-motion: reduce) {
  *, ::before, ::after { animation: none !important; transition: none !important }
}
