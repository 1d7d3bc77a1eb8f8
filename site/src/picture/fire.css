.scorch { fill: none; stroke: #7a3410; stroke-width: 16 }
.melt { fill: none; stroke: #fff3c4; stroke-width: 3 }
.flame { fill: #f47a1fd9 }
.heart { fill: #ffd86b }
