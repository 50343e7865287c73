.preview { --gap: 0.6rem; padding: 0.8rem; border-radius: 8px; background: var(--paper) }
.preview :global(p) { margin: 0 }
.heading { display: flex; align-items: center; justify-content: space-between; gap: 1rem }
.part { display: grid; grid-template-columns: 4rem minmax(0, 1fr); align-items: baseline; gap: 0.5rem }
.part b { color: var(--side) }
