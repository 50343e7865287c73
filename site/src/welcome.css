.welcome { display: grid; grid-template-columns: minmax(0, 1fr); gap: 1.5rem 3.5rem; max-width: 68rem; margin-inline: auto; padding: 2.5rem 1rem }
h1 { font-size: clamp(2rem, 5vw, 3rem) }
h1 span { color: var(--side) }
hgroup p { font-size: 1.05rem }
.taster p { margin: 0 }
@media (min-width: 56rem) {
  .welcome { grid-template-columns: minmax(0, 1fr) 22rem }
  hgroup, .taster { grid-column: 1 }
  .entrance { grid-area: 2 / 2 }
}
