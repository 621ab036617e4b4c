.planting { color: var(--plant) }
.roots { stroke: currentColor; stroke-width: 0.6; opacity: 0.4 }
.chosen .roots { opacity: 0.85 }
.leader { stroke: var(--plant); stroke-width: 0.5 }
.species-name { fill: var(--plant); font-size: calc(var(--lettering) / 2 + 12px); text-anchor: middle }
