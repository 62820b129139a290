.labels { position: absolute; inset: 0; width: 100%; height: 100%; pointer-events: none; user-select: none }
text { font-size: 12px; font-weight: 700; letter-spacing: -0.03em; text-anchor: middle }
.ring { fill: #fff; stroke-width: 1.5 }

.haul rect { fill: #12263a; stroke: #12263a }
.haul text { fill: var(--glow) }
.nothing rect { fill: #eef2f1; stroke: #7d8e97 }
.nothing text { fill: #33424a }
.lowest { filter: drop-shadow(0 0 3px #ff9d00) }
.lowest rect { fill: var(--gold) }
.lowest text { fill: #12263a }
