svg { width: 100%; max-width: 26rem; margin-inline: auto }
strong { color: var(--intake); white-space: nowrap }
text { font-size: 10.5px; fill: var(--muted-foreground) }
line { stroke: var(--border) }
.ruled { fill: #0b1929 }
.ruled.odd { fill: #081423 }
.clog { fill: #ff7ab81c; stroke: var(--intake); stroke-width: 1.5 }
.now { fill: none; stroke: var(--gold); stroke-width: 1.5 }
.jellyfish { fill: var(--glow); opacity: 0.85 }
.jellyfish:focus-visible { outline: 2px solid var(--gold); outline-offset: 2px }
.arrival { animation: land 0.5s ease-out; pointer-events: none }
.arrival path { stroke: #fff }
.arrival rect { stroke: #fff; stroke-width: 0.5 }
.arrival text { fill: #fff; font-weight: 700 }

@keyframes land { from { scale: 3; opacity: 0 } }
