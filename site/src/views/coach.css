.coach {
  display: flex;
  flex-direction: column;
  justify-content: space-between;
  gap: 0.6rem;
  padding: 0.65rem 0.9rem 0.75rem;
  font-size: 0.85rem;
  line-height: 1.4;
  outline: none;
}

.words { display: grid; gap: 0.3rem }
.words :global(h3) { margin: 0; font-size: 1.25rem; line-height: 1.2 }
.words :global(p) { margin: 0; font-size: inherit }
.flood { color: var(--water) }
.drought { color: var(--dry) }
.alert { margin: 0; font-size: inherit }
.actions { display: flex; flex-wrap: wrap; justify-content: end; gap: 0.4rem }

/* It doesn't ask first, so it mustn't slide under the pointer when the last hint's button goes. */
.reset { margin-inline-end: auto }

@media (width < 68rem) {
  .coach { grid-column: 1 / -1 }
}
