.nudges { display: flex; align-items: center; gap: 0.3rem }
.species-name { margin-right: auto; padding-right: 0.4rem; font-size: 1.1rem }
button { background: transparent; touch-action: manipulation }
button:hover { background: var(--desk) }
