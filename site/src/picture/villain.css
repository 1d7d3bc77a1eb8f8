.villain { stroke-linecap: round }
.shadow { fill: #0000004a }
.lair { fill: #ff9d2e55; stroke: var(--amber); stroke-width: 2 }
.cape { fill: #050404; stroke: #a8a49b; stroke-width: 1 }
.fold { fill: none; stroke: #45423d; stroke-width: 2 }
.claw { fill: none; stroke: var(--paper); stroke-width: 4.5 }
.leer { stroke: var(--ink); stroke-width: 1.5 }
.pupils { stroke-width: 5 }
