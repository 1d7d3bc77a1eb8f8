.costume { stroke: var(--ink); stroke-width: 1.8; stroke-linecap: round }
.pupils { stroke-width: 5 }
.beads { fill: none; stroke: var(--paper); stroke-width: 4; stroke-dasharray: 0 8 }
.ringlets { fill: none; stroke-width: 15; stroke-dasharray: 0 10 }
