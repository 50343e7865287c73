.cycle { display: block; width: 100%; overflow: visible }
.repeat { stroke: var(--bronze); stroke-width: 1 }
.hand { stroke: var(--primary); stroke-width: 2.5; stroke-linecap: round }
.gong { fill: var(--bronze-soft); stroke: var(--bronze); stroke-width: 1 }
.boss { fill: var(--bronze) }
.track { fill: none; stroke: var(--side); stroke-width: 0.6; opacity: 0.35 }
.run { fill: none; stroke: var(--tiring); stroke-linecap: round; opacity: 0.4 }
.dot { fill: var(--side); opacity: 0.45 }
.dot.struck { opacity: 1 }
.dot.wrong { fill: var(--wrong) }
