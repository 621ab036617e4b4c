.panel { --background: var(--paper); margin-top: 0.5rem; padding: 0.25rem 1rem 0.75rem }
.panel :global(tr) { --row-background: var(--paper) }
h2 { margin: 0 0 0.25rem; font-size: 1.35rem }
p { margin: 0; font-size: 0.85rem }
