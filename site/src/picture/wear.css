.scratch { stroke: #ffffff24; stroke-width: 1 }
.dust { fill: none; stroke: #00000080; stroke-width: 1.8; stroke-linecap: round }
.pale { stroke: #ffffff66 }

@media (prefers-reduced-motion: reduce) {
  .wear { visibility: hidden }
}
