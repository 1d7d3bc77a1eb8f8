.blank { fill: none; stroke: #3d3a36; stroke-width: 1.5; stroke-dasharray: 5 5 }
