.track { fill: var(--plant); opacity: 0.04 }
.chosen .track { opacity: 0.13 }
.living { fill: var(--plant); fill-opacity: 0.25; stroke: var(--plant); stroke-width: 0.7 }
.band { fill: var(--plant); cursor: grab }
.stakes { stroke: var(--plant); stroke-width: 0.6; stroke-dasharray: 1 3; opacity: 0.5 }
.chosen .stakes { opacity: 1 }
circle { fill: var(--paper); stroke: var(--plant); stroke-width: 1.6; cursor: ew-resize }
text { fill: var(--plant); dominant-baseline: central }
