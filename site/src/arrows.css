path { fill: none; stroke-linecap: round; stroke-linejoin: round }
.outline { stroke: white; stroke-width: 9 }
.arrow { stroke: #c62f1b; stroke-width: 4.5 }

/* The delay keeps the arrows from flickering as the pointer crosses the keypad. */
.arrows { animation: appear 0.2s 0.15s backwards }

@keyframes appear { from { opacity: 0 } }
