.frame { --image: #a8a49b; --figure: var(--ink) }
.in_gate { --image: #fffdf6 }
.coming { --image: #d3cfc4 }
.negative { --image: #0e0d0c; --figure: var(--paper) }
.guilty { --image: var(--amber) }

.stock { fill: #2b2926 }
.negative .stock { fill: #57534d }
.sprockets { stroke: #8d897f; stroke-width: 9; stroke-linecap: butt }
.negative .sprockets { stroke: var(--ink) }
.image { fill: var(--image) }
.sounding { fill: var(--figure) }
.bell { fill: var(--figure); font: bold 20px var(--font-figures) }
.bell.struck { fill: var(--image) }
.number { fill: #cfcabe; font: 12px var(--font-figures); letter-spacing: 1px }
