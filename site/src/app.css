.page { max-width: 86rem; margin-inline: auto; padding: 0.6rem 1.5rem 2rem }

header {
  display: flex;
  flex-wrap: wrap;
  align-items: center;
  gap: 0.25rem 1rem;
  margin-bottom: 0.6rem;
}

h1 { margin-inline-end: auto; font-size: 1.6rem }
main { display: grid; grid-template-columns: minmax(0, 1fr); gap: 0.75rem }

footer {
  display: flex;
  align-items: center;
  justify-content: space-between;
  gap: 1rem;
  margin-top: 2rem;
}

footer p { margin: 0; color: var(--soft-ink); font-size: 0.8rem }
footer button { flex: none }

.records { display: grid; grid-template-columns: 1fr minmax(0, 2fr); gap: 2.5rem; margin-top: 1.5rem }
.bench { display: grid; grid-template-columns: 1fr 1fr 1fr 1.65fr; gap: 0.75rem }

@media (width < 68rem) {
  .bench { grid-template-columns: 1fr 1fr 1fr }
  .records { grid-template-columns: minmax(0, 1fr) }
}

@media (width < 46rem) {
  .page { padding-inline: 0.5rem }
  .bench { grid-template-columns: 1fr }
}
