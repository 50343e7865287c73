.sign-off { --gap: 0.75rem }
.sign-off p { margin: 0 }
.muted { font-size: 0.88rem }
.sign-off > button { width: 100% }
.row .primary { flex: 1 }
.players { display: grid; gap: 0.6rem; margin: 0; padding: 0; list-style: none }
.players li { display: flex; align-items: center; gap: 0.6rem; margin: 0 }
.players div { flex: 1; display: grid; min-width: 0; line-height: 1.25; overflow-wrap: anywhere }
.players small { color: var(--side); font-weight: 600 }
.handed-in { display: flex; align-items: center; gap: 0.5rem; font-weight: 600 }
