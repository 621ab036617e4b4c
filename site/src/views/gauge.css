line { stroke: var(--rule); stroke-width: 0.4 }
.numbered { stroke-width: 0.9 }
text { text-anchor: end; dominant-baseline: central; font-size: min(var(--lettering), 16px) }
