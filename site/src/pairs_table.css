.row-link { display: inline-flex; align-items: center; gap: 0.75rem; font-weight: 600 }
.thumbnail { flex: none; width: 2.75rem; margin-block: 0.25rem }
