.transport { display: flex; align-items: center; gap: 0.75rem }
button { border: 1px solid var(--rule); background: transparent }
input { flex: 1; width: 16rem; min-width: 0 }
.date { width: 8.5rem; font-size: 0.85rem; font-variant-numeric: tabular-nums; white-space: nowrap }
.with-year { width: 11.5rem }

/* Ninety weeks need a phone's whole width to scrub through. */
@media (width < 32rem) {
  .transport:has(.with-year) { flex-wrap: wrap; row-gap: 0 }
  .with-year { width: 100%; text-align: end }
}
