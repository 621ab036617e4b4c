.planting { color: var(--plant) }

/* Species that share a spot stand a little apart. */
.slot-0 { translate: -3px }
.slot-2 { translate: 3px }

.roots { stroke: currentColor; stroke-width: 0.6; opacity: 0.4 }
.chosen .roots { opacity: 0.85 }
.name { color: color-mix(in srgb, var(--soft-ink) var(--gray), var(--plant)) }
.leader { stroke: currentColor; stroke-width: 0.5 }
.species-name { color: inherit; fill: currentColor; font-size: calc(var(--lettering) / 2 + 12px); text-anchor: middle }

.lost { color: var(--soft-ink) }
.lost .top { opacity: 0.55; transform: skewX(-28deg) scaleY(0.45) }
.planting .lost .roots { opacity: 0.25 }

@media (prefers-reduced-motion: no-preference) {
  .top, .roots { transition: opacity 1s, transform 1s }
  .name { transition: opacity 1s, color 1s }
}
