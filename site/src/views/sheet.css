.sheet { padding: 0.5rem 1rem 0.6rem 0.5rem }
header { display: flex; align-items: center; gap: 0.75rem; min-height: 2.25rem; padding-left: 0.5rem }
h2 { font-size: 1.35rem }
h2 .eyebrow { margin-right: 0.4rem; font-family: var(--font-sans) }

/* The columns are in the ratio of the drawings' widths, which keeps their gauges in line. */
.drawings { display: grid; grid-template-columns: minmax(0, 426fr) minmax(0, 756fr) }

@media (width < 46rem) {
  .sheet { padding-inline: 0.25rem 0.5rem }
  .drawings { grid-template-columns: minmax(0, 1fr) }
}
