.offer { display: grid; gap: 0.5rem; padding: 0.65rem 0.9rem; border-radius: 0.6rem; background: var(--muted) }
.fields { display: grid; grid-template-columns: minmax(0, 3fr) minmax(0, 2fr); gap: 0.5rem }
button:enabled { border: 1px solid var(--border); background: var(--card) }
p { margin: 0 }
