polyline { fill: none }

.zigzag polyline { stroke: var(--crimson); stroke-width: 4.5 }
.zigzag circle { fill: var(--crimson) }
.zigzag text { fill: #fff; font: bold 20px var(--font-figures) }

.reel rect { fill: #1c1b19 }
.reel polyline { stroke: #7c786f; stroke-width: 1 }
.reel .followed polyline { stroke: #ff5d55; stroke-width: 2.5 }
.needle { stroke: var(--paper); stroke-width: 2 }
