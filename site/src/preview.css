.preview { --gap: 0.6rem; padding: 0.8rem; border-radius: 8px; background: var(--paper) }
.preview :global(p) { margin: 0 }
.heading { display: flex; align-items: center; justify-content: space-between; gap: 1rem }

/* Both parts are in one cell, so they wrap at the same beats. Each leaves room between its lines for
   the other, and sangsih starts one line down. A screen reader still reads each part whole. */
.parts { --line: 2em; display: grid; line-height: 1.5 }
.part { grid-area: 1 / 1; display: grid; grid-template-columns: 4rem minmax(0, 1fr); align-items: baseline; gap: 0.5rem; color: var(--side) }
.part + .part { margin-top: var(--line) }
.part :global(.numbers) { row-gap: calc(var(--line) + 1em); line-height: inherit }
