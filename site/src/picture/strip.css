.gate { fill: none; stroke: #fffdf6; stroke-width: 3 }
.leader { fill: #1c1b19; stroke: #45423d }
.leader rect { stroke: none }
.leader text { fill: #6d6961; stroke: none; font: 30px var(--font-figures) }
