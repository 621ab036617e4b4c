.notebook { --background: var(--desk); --card: var(--desk); --border: var(--rule) }
h2 { margin: 0 0 0.25rem; font-size: 1.35rem }
p { margin: 0; font-size: 0.85rem }
