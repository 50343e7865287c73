.help { display: flex; align-items: center; justify-content: space-between; gap: 1rem; padding-top: 0.9rem; border-top: 1px solid var(--border) }
.help p { margin: 0 }
.help b { color: var(--side) }
.help button { flex: none }
