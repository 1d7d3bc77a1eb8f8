.blank { fill: none; stroke: #3d3a36; stroke-width: 1.5; stroke-dasharray: 5 5 }
.scissors { stroke: var(--ink); stroke-width: 1.5 }
.scissors ellipse { fill: none; stroke: var(--paper); stroke-width: 4 }
