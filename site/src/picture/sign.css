.board { fill: var(--paper); stroke: var(--ink); stroke-width: 2 }
.border { fill: none; stroke: var(--ink) }
text { fill: var(--ink); font: italic bold 29px var(--font-figures) }
