/* The drawings grow taller with the page's width, so a short window gets a narrower page. */
.page { max-width: clamp(76rem, 160vh, 96rem); margin-inline: auto; padding: 0.6rem 1.5rem 2rem }

header {
  display: flex;
  flex-wrap: wrap;
  align-items: center;
  gap: 0.25rem 1rem;
  margin-bottom: 0.6rem;
}

h1 { margin: 0 auto 0 0; font-size: 1.6rem }
main { display: grid; grid-template-columns: minmax(0, 1fr); gap: 0.75rem }

/* It comes from another tab, so she may have scrolled anywhere. */
.lost-work { position: sticky; top: 0.5rem; z-index: 2 }

footer {
  display: flex;
  align-items: center;
  justify-content: space-between;
  gap: 1rem;
  margin-top: 2rem;
}

footer p { margin: 0; color: var(--soft-ink); font-size: 0.8rem }
footer button { flex: none }

.records { display: grid; grid-template-columns: 1fr minmax(0, 2fr); gap: 2.5rem; margin-top: 1.5rem }
.bench { display: grid; grid-template-columns: repeat(3, minmax(15.25rem, 1fr)) 1.65fr; gap: 0.75rem }

@media (width < 68rem) {
  .bench { grid-template-columns: 1fr 1fr 1fr }
  .records { grid-template-columns: minmax(0, 1fr) }
}

@media (width < 46rem) {
  .page { padding-inline: 0.5rem }
  .bench { grid-template-columns: 1fr; gap: 0.5rem }
  .records, footer { padding-inline: 0.5rem }
}
