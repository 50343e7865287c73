.card :is(h3, p) { margin: 0 }
form { max-width: none }
.pickers { display: flex; flex-wrap: wrap; align-items: end; gap: 0.75rem }
.pickers > :global(div) { flex: 1 1 13rem }
.swap { padding-block: 0.4rem }
.students { align-items: start }
