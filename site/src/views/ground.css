.water { fill: var(--water); opacity: 0.3; shape-rendering: crispEdges }
.waterline { fill: var(--water) }
.soil { fill: var(--soil); opacity: 0.66 }
.surface { stroke: var(--ink); stroke-width: 1.2 }
.hatching { stroke: var(--ink); stroke-width: 0.5; opacity: 0.5 }
.clay { stroke: var(--pond); stroke-width: 6; opacity: 0.35 }
.clay-label { fill: var(--pond); text-anchor: middle; font-style: italic }

/* It reaches 16 screen pixels to each side at any scale, and two more for a touch that's rounded.
   Without a color, the stroke would be left out of its bounds. */
.tracing-strip {
  display: block; /* An inline shape's touch-action is ignored. */
  stroke: transparent;
  stroke-width: 36px;
  vector-effect: non-scaling-stroke;
  pointer-events: stroke;
  touch-action: pinch-zoom;
}

/* Chromium moves a touch to the nearest thing that reacts to one. This makes that the strip, and
   not a line of the gauge beside it. */
.tracing-strip:active { cursor: crosshair }

@media (prefers-reduced-motion: no-preference) {
  .water, .waterline { transition: y var(--week-time) linear, height var(--week-time) linear }
}
