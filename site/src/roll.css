.frame { container-type: inline-size }
.roll { --row: 2.25rem; display: grid; grid-template-columns: var(--labels, 3.6rem) repeat(8, minmax(0, 1fr)); row-gap: 1.25rem }
@container (min-width: 38rem) {
  .roll.long { grid-template-columns: var(--labels, 4rem) repeat(16, minmax(0, 1fr)) }
  .roll.long .midway { display: none }
  .roll.keyed { --labels: 6rem }
}

/* A narrow roll has room for the parts' letters or the syllable, and not both. */
@container (width < 38rem) {
  .keyed .syllable { display: none }
}

.beat, .labels { display: flex; flex-direction: column }
.beat > *, .labels > * { display: flex; align-items: center; justify-content: center; height: var(--row) }
.labels > * { justify-content: end; gap: 0.3em; padding-inline-end: 0.5rem; font-size: 0.78rem; color: var(--muted-foreground) }
.beat { font-size: 1.05rem; font-weight: 650; font-variant-numeric: tabular-nums }
.roll .count { height: 1.4rem; font-size: 0.72rem; font-weight: 400; color: var(--muted-foreground) }
.strong .count { font-weight: 700; color: var(--foreground) }
.roll .count.pinned { gap: 2px; border-radius: 6px 6px 0 0; background: var(--primary); color: var(--primary-foreground); font-weight: 700 }
.sounding { border-radius: 6px; background: color-mix(in srgb, var(--bronze) 22%, transparent) }
.beat .melody { background: var(--bronze-soft) }
.sounding .melody { background: var(--primary); color: var(--primary-foreground) }
.owner { flex: none; width: 0.9rem; border-radius: 3px; background: var(--side); color: var(--on-strike); font-size: 0.68rem; line-height: 1.05rem; text-align: center }
.labels .melody { font-weight: 650; color: var(--foreground) }

.beat .cell {
  width: 100%; min-height: 0; padding: 0; border: 0; border-radius: 0;
  background: linear-gradient(var(--border), var(--border)) center / 100% 1px no-repeat;
}
.strong .cell, .strong .lane { box-shadow: inset 1px 0 var(--border) }
.cell:focus-visible { outline-offset: -2px; border-radius: 6px }

.disc { display: grid; place-items: center; width: 1.75rem; height: 1.75rem; border-radius: 50%; font-size: 0.9rem; font-weight: 650; color: transparent }
button.cell:hover .disc:not(.by-polos, .by-sangsih) { background: color-mix(in srgb, var(--side) 22%, var(--card)); color: var(--side) }
.disc.wanted { border: 2px dashed var(--bronze); background: var(--card); color: var(--primary-text) }
.disc.by-polos, .disc.by-sangsih { border: 0; color: var(--on-strike); animation: strike 0.35s ease-out }
.disc.by-polos { background: var(--polos) }
.disc.by-sangsih { background: var(--sangsih) }
.disc.by-polos.by-sangsih { background: linear-gradient(90deg, var(--polos) 50%, var(--sangsih) 50%) }
/* A gap keeps its dashes round a strike that doesn't fill it. */
.disc.missed:is(.by-polos, .by-sangsih) { border: 2px dashed var(--bronze); padding: 1px; background-clip: content-box; font-size: 0.78rem }
.disc.stray.missed { width: 1.6rem; height: 1.6rem; outline-offset: 0 }
.disc.stray { width: 1.45rem; height: 1.45rem; outline: 3px solid var(--wrong); outline-offset: 1px }
@keyframes strike { from { scale: 1.3 } }
@media (prefers-reduced-motion: reduce) { .roll .disc { animation: none } }

.roll .lane { color: var(--side); font-weight: 650 }
.beat .lane { border-top: 1px solid var(--border); background: color-mix(in srgb, var(--side) 7%, transparent) }
.roll .lane.wrong { color: var(--wrong); text-decoration: underline wavy; text-underline-offset: 3px }
.beat .lane.tiring, .legend .tiring { background: color-mix(in srgb, var(--tiring) 22%, transparent); box-shadow: inset 0 -3px var(--tiring) }
.beat .mark { height: 1.75rem; border-top: 1px solid var(--border) }
.mark.covered { color: var(--success) }
.mark.gap { color: var(--bronze) }
.mark.wrong { color: var(--wrong) }

.legend { display: flex; flex-wrap: wrap; gap: 0.4rem 1.1rem; margin: 0; padding: 0; list-style: none; font-size: 0.85rem; color: var(--muted-foreground) }
.legend li { display: flex; align-items: center; gap: 0.4rem; margin: 0 }
.legend .disc, .legend .tiring { width: 1rem; height: 1rem; animation: none }
.legend .disc.stray { width: 0.6rem; height: 0.6rem; margin: 0.2rem; background: var(--muted-foreground); outline-width: 2px }
