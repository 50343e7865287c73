.cards { display: grid; gap: 1rem; grid-template-columns: repeat(auto-fill, minmax(min(100%, 21rem), 1fr)); padding: 0; list-style: none }
.cards > li { position: relative; display: flex; gap: 1rem; margin: 0 }
.cards > li:hover { border-color: var(--bronze) }
.cards .stack { --gap: 0.5rem; min-width: 0; flex: 1 }
.cards h3 { font-size: 1.2rem }
.cards h3 a { color: inherit; text-decoration: none }
.cards h3 a::after { content: ""; position: absolute; inset: 0 }
.cards :is(h3, p) { margin: 0 }
.cards b { color: var(--side) }
.cards progress { width: 100% }
.standing { margin-top: auto }
.thumbnail { flex: none; width: 6rem; align-self: center }
