.years { margin: 0 }
.year { padding: 0 }

/* The hint's highlighter, on the years that trusting the latest leaves out. */
.overlooked { background: color-mix(in srgb, var(--highlighter) 60%, transparent); border-radius: 2px }
