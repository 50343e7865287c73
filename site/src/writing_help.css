.help { display: flex; align-items: center; justify-content: space-between; gap: 1rem; padding: 0.5rem 0.5rem 0.5rem 0.8rem; border-radius: 8px; background: color-mix(in srgb, var(--side) 8%, transparent); font-size: 0.9rem }
.help p { margin: 0 }
.help b { color: var(--side) }
.help button { flex: none; background: var(--card) }
