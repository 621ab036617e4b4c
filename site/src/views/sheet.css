.sheet {
  display: grid;
  grid-template: "title tools" minmax(2.25rem, auto) "drawings drawings" / 1fr auto;
  align-items: center;
  padding: 0.5rem 1rem 0.6rem 0.5rem;
}

.tools { grid-area: tools }
.title { grid-area: title; display: flex; flex-wrap: wrap; align-items: center; gap: 0.25rem 1rem; margin-left: 0.5rem }
h2 { margin: 0; font-size: 1.35rem }
h2 .eyebrow { margin-right: 0.4rem; font-family: var(--font-sans) }

/* The columns are in the ratio of the drawings' widths, which keeps their gauges in line. */
.drawings { grid-area: drawings; display: grid; grid-template-columns: minmax(0, 426fr) minmax(0, 756fr) }

@media (width < 46rem) {
  .sheet { grid-template: "title" "drawings" "tools" / minmax(0, 1fr); padding-inline: 0 0.5rem }
  .tools { margin: 0.5rem 0 0 0.5rem }
  .drawings { grid-template-columns: minmax(0, 1fr); gap: 0.75rem }
}
