.mortar { stroke: #00000026; stroke-width: 2 }
.weathered { fill: #0000000a }
.surround { fill: #ffffff26; stroke: #00000066; stroke-width: 2 }
.night { fill: #3a3835 }
.moon { fill: var(--paper) }
.stars { stroke: var(--paper); stroke-width: 3; stroke-linecap: round }
.tracery { stroke: #1b1a18; stroke-width: 4 }
.floor { fill: #00000059 }
.joint { stroke: #00000040; stroke-width: 1.5 }
.skirting { stroke: #24221f; stroke-width: 6 }
.loft { fill: #000000a0 }
.timber { fill: none; stroke: #151412; stroke-width: 8 }
.joist { fill: #151412 }
