line { stroke: var(--rule); stroke-width: 0.4 }
.numbered { stroke-width: 0.9 }
text { text-anchor: end; dominant-baseline: central }

/* Large lettering would touch the top number. */
.unit { translate: 0 min(0px, 19.5px - 1.15em) }
