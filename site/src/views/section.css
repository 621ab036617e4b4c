/* Off the tracing strip, a finger can scroll the page up and down, which cancels its stroke. The
   strip reaches past the drawing's edge. */
.section { cursor: crosshair; touch-action: pan-y pinch-zoom; overflow: visible }
.marked { cursor: default }
.key { font-style: italic; text-anchor: end }
.tick { stroke: var(--soft-ink); stroke-width: 0.6 }

@media (width < 68rem) {
  .section { --lettering: 13px }
}

/* These come out as large as the record's. */
.section.phone { --lettering: 24px }
.phone .eyebrow { font-size: 20px }
