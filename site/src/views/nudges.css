.nudges { display: flex; align-items: center; gap: 0.3rem }
.species-name { margin-right: auto; padding-right: 0.4rem; font-size: 1.1rem }
button { border: 1px solid var(--rule); background: transparent; touch-action: manipulation }
button:hover { background: var(--desk) }

@media (width < 24rem) {
  .nudges { flex-wrap: wrap }
  .species-name { flex-basis: 100% }
}
