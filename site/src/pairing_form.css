.card :is(h3, p) { margin: 0 }
form { max-width: none }
.pickers { display: flex; flex-wrap: wrap; align-items: end; gap: 0.75rem }
.pickers > div { flex: 1 1 13rem }
.pickers :global([role=combobox]) { width: 100% }
.pickers :global([role=option]) { white-space: normal; overflow-wrap: anywhere }
.swap { padding-block: 0.4rem }
.students { align-items: start }
.students > div { min-width: 0 }

/* The address wraps until all of it shows. The name can't leave its one line. */
.picked { display: grid; grid-template-columns: auto minmax(0, 1fr); gap: 0.1rem 0.6rem; margin: 0.4rem 0 0; scroll-margin-block: 5rem }
.picked > * { margin: 0; font-size: 0.9rem; font-weight: 400; color: var(--muted-foreground) }
.picked .address { font-weight: 650; color: var(--foreground); overflow-wrap: anywhere }
.picked .name { overflow: hidden; text-overflow: ellipsis; white-space: nowrap }
