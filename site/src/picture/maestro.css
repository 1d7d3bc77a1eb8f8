.maestro { stroke: var(--ink); stroke-width: 1.8; stroke-linecap: round }
.coat { fill: #1b1a18 }
.sleeve { fill: none; stroke: #1b1a18; stroke-width: 11 }
text { fill: var(--paper); stroke: none; font-size: 12px; letter-spacing: 1px }
