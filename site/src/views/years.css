.years { margin: 0; padding-inline: 0.5rem }
.year { padding: 0 }

/* The highlighter points her to the other years. */
.picked-out { border-radius: var(--radius); box-shadow: 0 0 0 3px var(--highlighter) }
