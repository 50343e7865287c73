.tune { display: flex; align-items: center; justify-content: space-between; gap: 1rem }
.melody { font-size: 1.5rem }
.card p { margin: 0 }
.pairs { --background: var(--card); padding-block: 0.5rem }
