.telephone { position: relative; container-type: inline-size; user-select: none }
.telephone > svg { display: block; width: 100%; overflow: visible }

.shadow { fill: #0003 }
.shell { fill: var(--enamel); stroke: var(--enamel-dark); stroke-width: 3 }
.shine { fill: none; stroke: #fff6; stroke-width: 6; stroke-linecap: round }
.cradle { fill: var(--enamel-dark) }
.well { fill: #3a2226; stroke: var(--enamel-dark); stroke-width: 4 }
.cord { fill: none; stroke: var(--enamel-dark); stroke-width: 3.5; stroke-linejoin: round }

.handset { transform-origin: 52px 84px; transition: rotate 0.5s }
.connected .handset { rotate: -5deg; animation: ring 0.12s 6 alternate }

.eye { animation: blink 6s infinite }
.eye ellipse { fill: #fffaf0 }
.eye circle { fill: var(--ink); transition: translate 0.3s }
.lid { fill: var(--enamel); transform-origin: 0 -22px; scale: 1 0.45; transition: scale 0.3s }
.gloating .lid { scale: 1 }
.connected .lid { scale: 1 0 }
.mouth { fill: none; stroke: var(--ink); stroke-width: 4; stroke-linecap: round; stroke-linejoin: round }
.connected .mouth { fill: var(--ink) }

/* One hundredth of the telephone's width is 4.2 units of its drawing. */
.display {
  position: absolute;
  inset: 23.6% 12.4% auto;
  height: 12.9%;
  padding: 1.2cqw 3.6cqw 0;
  border: 0.9cqw solid var(--enamel-dark);
  border-radius: 4cqw;
  background: #14291f;
  color: #b6f5c5;
  font-family: ui-monospace, "DejaVu Sans Mono", monospace;
}

.display p { margin: 0; white-space: nowrap }
.goal { display: flex; align-items: baseline; justify-content: space-between; font-size: 3.5cqw; line-height: 1.25; text-transform: uppercase; letter-spacing: 0.04em }
.goal b { color: var(--gold); font-size: 4.6cqw }
.digits { display: flex; align-items: center; gap: 0.8cqw; height: 9.6cqw; font-size: 8cqw; font-weight: 700 }
.digits small { color: inherit; font-size: 3.6cqw }
.digits del { color: #ff9282; text-decoration: underline 0.5cqw; text-underline-offset: 0.8cqw }
.digits::after { content: ""; width: 0.7cqw; height: 6.4cqw; background: currentColor; animation: caret 1.1s steps(1) infinite }
.connected .digits::after { display: none }

/* In pencil it's gray lines on white paper, which stays white in dark mode. */
pattern rect { fill: var(--sketch-paper) }
pattern path { stroke: #45434a55; stroke-width: 1.2 }
.sketch { --enamel: var(--sketch-paper); --enamel-dark: var(--graphite); --loose: light-dark(var(--graphite), #cfcdd4) }
.sketch .shell { stroke-width: 2.5; stroke-dasharray: 90 3 40 2 140 4; stroke-linecap: round }
.sketch :is(.shadow, .cradle) { fill: url(#hatching); stroke: var(--graphite); stroke-width: 1.2 }
.sketch .shine { stroke: var(--graphite); stroke-width: 1.2 }
.sketch .well { fill: none; stroke-width: 1.5; stroke-dasharray: 120 5 60 3 }
.sketch .cord { stroke: var(--loose); stroke-width: 1.5 }
.sketch .eye ellipse { stroke: var(--graphite); stroke-width: 2 }
.loose { fill: none; stroke: var(--loose); stroke-width: 1.1; stroke-linecap: round; opacity: 0.6 }
.sketch .display { border-width: 0.5cqw; border-radius: 3cqw 1.5cqw 4cqw 2cqw / 1.5cqw 4cqw 2cqw 3cqw; padding-top: 1.6cqw; background: var(--sketch-paper); color: var(--ink) }
.sketch .goal b { color: inherit }
.sketch .digits del { color: #b3261e }

/* The count is longer, and has to fit beside seven digits. */
.sketch .goal { letter-spacing: -0.03em; word-spacing: -0.25em }

@media (width < 46rem), (height < 30rem) {
  .display { padding-inline: 2.4cqw }
  .goal { font-size: 4.2cqw; letter-spacing: 0 }
}

@keyframes ring { from { rotate: 0deg } to { rotate: -3deg } }
@keyframes blink { 96%, 100% { scale: 1 } 98% { scale: 1 0.1 } }
@keyframes caret { 50% { opacity: 0 } }
