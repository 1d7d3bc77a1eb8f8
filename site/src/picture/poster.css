.bill { fill: var(--paper); stroke: var(--ink); stroke-width: 2 }
.border { fill: none; stroke: var(--ink) }
text { fill: var(--ink); font: 17px var(--font-figures) }
.wanted { font-size: 22px; font-weight: bold; letter-spacing: 4px }
.name { font-size: 26px; font-style: italic }
.star { fill: var(--amber); stroke: var(--ink); stroke-width: 2.5; paint-order: stroke }
