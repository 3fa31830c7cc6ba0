.keys { position: absolute; inset: 39.5% 14.3% auto }
.keys > svg { display: block; width: 100%; overflow: visible; pointer-events: none }

.spots { position: absolute; inset: 0; display: grid; grid-template: repeat(4, 1fr) / repeat(3, 1fr) }
.spots button { min-height: 0; border-radius: 5cqw; background: none; cursor: pointer; touch-action: manipulation }
.spots button[aria-disabled=true] { cursor: not-allowed }
.spots button:focus-visible { outline: 3px dashed white; outline-offset: -2px }

.cap { color: var(--tint-dark); transition: translate 0.5s 0.1s cubic-bezier(0.5, 0, 0.2, 1.15) }
.top, .side, .cap text { transition: fill 0.3s }
.top { fill: var(--tint) }
.side { fill: color-mix(in srgb, var(--tint) 45%, var(--tint-dark)) }
.cap text { fill: var(--ink); font-family: var(--font-digits); font-weight: 700; text-anchor: middle }
.digit { font-size: 40px }
.word { font-size: 15px }

.far { color: color-mix(in srgb, var(--tint) 70%, #3a2226) }
.far .top { fill: color-mix(in srgb, var(--tint) 16%, #3a2226) }
.far .side { fill: #2a171b }
.far text { fill: currentColor }

.halo { fill: none; stroke: var(--gold); stroke-width: 5; opacity: 0; transition: opacity 0.3s }
.wanted .halo { opacity: 1; filter: drop-shadow(0 0 5px var(--gold)) }
.wanted { animation: fidget 3s 1s infinite }
.refused { animation: refuse 0.4s }

.finger { transition: translate 0.15s }
.ring { fill: none; stroke: white; stroke-width: 3 }
.hand { filter: drop-shadow(0 2px 2px #0007); animation: poke 0.35s }
.glove, .cuff { fill: white; stroke: var(--ink); stroke-width: 2; stroke-linejoin: round }
.cuff { fill: #2f7f86 }

.advised { color: white; animation: bob 0.5s infinite alternate }
.advised circle { fill: #17707a; stroke: white; stroke-width: 2.5 }

/* In pencil, the keys in reach are lightly colored in, and the others are hatched. */
.sketch .top { fill: color-mix(in srgb, var(--tint) 55%, var(--sketch-paper)); stroke: var(--graphite); stroke-width: 2.2; stroke-dasharray: 70 3 110 2; rotate: -1deg }
.sketch .side { fill: none; stroke: var(--graphite); stroke-width: 1; rotate: 1.5deg }
.sketch .far { color: #66636b }
.sketch .far .top { fill: url(#hatching); stroke-width: 0.8 }
.sketch .far .side { stroke: none }
.sketch .far text { stroke: var(--sketch-paper); stroke-width: 5; paint-order: stroke }
.sketch .halo { stroke: #d99400; filter: none }
.sketch .ring { stroke: var(--ink) }
.sketch .hand { filter: none }
.sketch .cuff { fill: url(#hatching) }
.sketch .spots button:focus-visible { outline-color: var(--ink) }

@keyframes bob { to { translate: 0 -4px } }
@keyframes poke { 35% { translate: -14px -12px } }
@keyframes fidget { 84%, 100% { rotate: 0deg } 88%, 96% { rotate: -3deg } 92% { rotate: 3deg } }
@keyframes refuse { 20%, 60% { rotate: -7deg } 40%, 80% { rotate: 7deg } }
