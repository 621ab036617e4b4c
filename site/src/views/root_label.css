.root-label { fill: var(--dry) }
