.card :is(h3, p) { margin: 0 }
form { max-width: none }
.pickers { display: flex; flex-wrap: wrap; align-items: end; gap: 0.75rem }
.pickers > div { flex: 1 1 13rem }
.pickers :global([role=combobox]) { width: 100% }
.pickers :global([role=option]) { white-space: normal; overflow-wrap: anywhere }
.swap { padding-block: 0.4rem }
