path { stroke: currentColor; stroke-width: 0.9; stroke-linecap: round; stroke-linejoin: round }
.stems { fill: none }
.leaves { fill: currentColor; fill-opacity: 0.35 }
