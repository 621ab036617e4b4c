.spotlight { stroke: var(--highlighter); stroke-width: 10; opacity: 0.6 }
