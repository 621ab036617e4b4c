/* A finger can still scroll the page up and down, which cancels its stroke. */
.section { cursor: crosshair; touch-action: pan-y pinch-zoom }
.marked { cursor: default }
.key { font-style: italic; text-anchor: end }
.tick { stroke: var(--soft-ink); stroke-width: 0.6 }

@media (width < 68rem) {
  .section { --lettering: 13px }
}

@media (width < 32rem) {
  .section { --lettering: 18px }
  .eyebrow { font-size: 19px }
}
