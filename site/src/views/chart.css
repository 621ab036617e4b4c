/* A finger slides along the record, and can still scroll the page up and down. */
.chart { touch-action: pan-y pinch-zoom }

.river { stroke: var(--water); stroke-width: 1.6 }
.river-fill { fill: var(--water); opacity: 0.13 }
.week-line { stroke: var(--water); stroke-width: 0.5; opacity: 0.4 }
.pond { stroke: var(--pond); stroke-width: 1.6; stroke-dasharray: 3 3 }
.average { stroke: var(--soft-ink); stroke-width: 0.8; stroke-dasharray: 9 3 1 3 }
.axis { stroke: var(--soft-ink); stroke-width: 0.6 }
.ground-label { fill: var(--plant); text-anchor: end }
.root-label { fill: var(--dry) }
.cursor { fill: var(--water); opacity: 0.3 }
.reading { fill: var(--water) }
.legend text { dominant-baseline: central }

@media (width < 68rem) {
  .chart { --lettering: 13px }
}
