.flood { color: var(--water) }
.drought { color: var(--dry) }
rect { fill: currentColor; opacity: 0.45 }
.count { fill: currentColor; font-size: 8.5px; text-anchor: middle }
.total { dominant-baseline: central }
.fatal .total { fill: var(--bad); font-weight: 600 }
.root-line { stroke: var(--dry); stroke-width: 0.8 }
