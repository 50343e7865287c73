.findings.passes { border-color: var(--success-mark) }
.passes h2 { color: var(--success) }
.verdict { display: grid; grid-template-columns: 8.5rem 1fr; align-items: center; gap: 0.9rem }
.checks { display: grid; gap: 0.6rem; margin: 0; padding: 0; list-style: none }
.checks li { display: grid; grid-template-columns: auto 1fr; gap: 0.5rem; margin: 0 }
.checks li > :global(svg) { width: 1.15rem; height: 1.15rem; margin-top: 0.1rem; color: var(--fault) }
.gaps { --fault: var(--bronze) }
.wrong { --fault: var(--wrong) }
.tiring { --fault: var(--tiring) }
.checks .met { --fault: var(--success) }
.checks b { font-weight: 600 }
.checks p { margin: 0.15rem 0 0; font-size: 0.88rem; color: var(--muted-foreground) }
.verdict p { margin: 0.25rem 0 0 }
.verdict h2 { margin: 0 }
