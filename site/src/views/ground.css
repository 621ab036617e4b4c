.water { fill: var(--water); opacity: 0.3; shape-rendering: crispEdges }
.waterline { fill: var(--water) }
.soil { fill: var(--soil); opacity: 0.66 }
.surface { stroke: var(--ink); stroke-width: 1.2 }
.hatching { stroke: var(--ink); stroke-width: 0.5; opacity: 0.5 }
.clay { stroke: var(--pond); stroke-width: 6; opacity: 0.35 }
.clay-label { fill: var(--pond); text-anchor: middle; font-style: italic }

@media (prefers-reduced-motion: no-preference) {
  .water, .waterline { transition: y var(--week-time) linear, height var(--week-time) linear }
}
