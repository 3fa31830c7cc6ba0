.help { width: min(34rem, 100vw - 1.5rem); max-width: none }
ol { display: grid; gap: 0.6rem; margin: 0; padding-inline-start: 1.4rem }
li { margin: 0 }
li::marker { color: var(--primary-text); font-weight: 700 }
section { margin-top: 1.2rem }
