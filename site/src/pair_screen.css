h1 { overflow-wrap: anywhere }
.desk { display: grid; grid-template-columns: minmax(0, 1fr); gap: 1rem; align-items: start }
.help { display: flex; align-items: center; justify-content: space-between; gap: 1rem; padding-top: 0.9rem; border-top: 1px solid var(--border) }
.help b { color: var(--side) }
.help button { flex: none }
@media (min-width: 64rem) { .desk { grid-template-columns: minmax(0, 1fr) 20.5rem } }
