h2, p { margin: 0 }
h2 { font-size: 1.35rem }

.standing { display: flex; align-items: center; gap: 0.15rem; font-size: 0.85rem }
.standing > :last-child { margin-left: 0.4rem; color: var(--soft-ink) }

.growth { position: relative; flex: none; width: 0.8rem; height: 2.05rem }
.growth { color: color-mix(in srgb, var(--soft-ink) 35%, transparent) }
.growth svg, .grown { position: absolute; bottom: 0; left: 0; width: 100% }
.grown { overflow: hidden; color: var(--good); transition: height 0.8s }
.grown :global(path) { stroke-width: 1.8 }

.skills > p { margin-top: 0.25rem; font-size: 0.85rem }
ul { margin: 0.5rem 0 0; padding: 0; list-style: none }

li {
  display: flex;
  align-items: center;
  gap: 0.75rem;
  margin: 0;
  padding-block: 0.35rem;
  border-top: 1px solid var(--rule);
}

.skill-name { flex: 1 }
.credits { min-width: 3.5rem; text-align: end }
.learned { color: var(--good); font-weight: 600 }

.ready { padding: 0.75rem 1rem; border-color: var(--good) }
.ready h2 { color: var(--good) }
