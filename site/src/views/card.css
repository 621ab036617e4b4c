.plant-card {
  position: relative;
  display: flex;
  flex-direction: column;
  gap: 0.45rem;
  padding: 0.65rem 0.8rem;
  font-size: 0.8rem;
}

header { display: flex; align-items: center; gap: 0.6rem }
header svg { width: 1.4rem; color: var(--plant) }
h3, p { margin: 0 }
h3 { font-size: 1.25rem; line-height: 1.15 }
dl { display: grid; grid-template-columns: auto auto; gap: 0.1rem 0.4rem; margin: 0 }
dt { color: var(--soft-ink); font: inherit }
dd { margin: 0; font-weight: 600; text-align: end }

/* A long value takes the room that its short label leaves. */
.long { margin-inline-start: -3.25rem }

.chosen { border-color: var(--plant); box-shadow: 0 0 0 1px var(--plant) }
.plant-card:hover { border-color: var(--plant) }
.plant-card:has(:focus-visible) { outline: 2px solid var(--ring); outline-offset: 2px }

/* The name's button covers the whole card. */
button { all: unset; cursor: pointer }
button::after { content: ""; position: absolute; inset: 0 }

.notes { display: grid; gap: 0.1rem; padding-top: 0.4rem; border-top: 1px solid var(--rule) }
.placement { color: var(--soft-ink) }
.fate { color: var(--good); font-weight: 600; text-wrap: balance }
.fate span { white-space: nowrap }
.missed { color: var(--bad) }

/* On a phone only the chosen card is open, which keeps the coach near the drawings. */
@media (width < 46rem) {
  .plant-card { gap: 0.2rem; padding-block: 0.4rem }
  .plant-card:not(.chosen) dl { display: none }
  .plant-card:not(.chosen) .notes { padding-top: 0; border-top: none }
  header svg { width: 0.9rem }
  header div { display: flex; flex: 1; align-items: baseline; justify-content: space-between }
}
