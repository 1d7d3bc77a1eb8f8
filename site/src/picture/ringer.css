.ringer { stroke-linecap: round }
.shadow { fill: #00000055 }
.legs { fill: none; stroke: #1b1a18; stroke-width: 12 }
.arm-outline { fill: none; stroke: var(--ink); stroke-width: 12.5 }
.arm { fill: none; stroke-width: 9 }
.rope { fill: none; stroke: var(--ink); stroke-width: 2.5 }
.sally, .hand { fill: #f7f4ea; stroke: var(--ink); stroke-width: 1.8 }
.stripes { stroke: var(--ink); stroke-width: 9; stroke-dasharray: 5 6; stroke-linecap: butt }

.wheel { fill: none; stroke: #6d6961; stroke-width: 3 }
.bronze { fill: #a8a49b; stroke: var(--ink); stroke-width: 1.5 }
.bronze.lit { fill: #fffdf6 }
.peal { fill: none; stroke: #fffdf6; stroke-width: 3 }
