.ringer { stroke-linecap: round }
.shadow { fill: #00000055 }
.legs { fill: none; stroke: #1b1a18; stroke-width: 12 }
.arm-outline { fill: none; stroke: var(--ink); stroke-width: 12.5 }
.arm { fill: none; stroke-width: 9 }
.rope { fill: none; stroke: var(--ink); stroke-width: 2.5 }
.sally, .hand { fill: #f7f4ea; stroke: var(--ink); stroke-width: 1.8 }
.stripes { stroke: var(--ink); stroke-width: 9; stroke-dasharray: 5 6; stroke-linecap: butt }

.wheel { fill: none; stroke: #6d6961; stroke-width: 3 }
.bronze { fill: #a8a49b; stroke: var(--ink); stroke-width: 1.5 }
.bronze.lit { fill: #fffdf6 }
.peal { fill: none; stroke: #fffdf6; stroke-width: 3 }

/* A ringer steps forward by growing from the top of their rope, which keeps it on its wheel. */
.player { transform-origin: 34px 50px; transition: scale 0.4s, opacity 0.4s }
.forward .player { scale: 1.035 }
.behind .player { scale: 0.93; opacity: 0.7 }
.spotlight { fill: #fffdf6; opacity: 0; transition: opacity 0.4s }
.forward .spotlight { opacity: 0.55 }
.forward .stripes, .forward .peal, .forward .wheel { stroke: var(--crimson) }
