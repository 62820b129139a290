.chart { position: relative; width: 100%; aspect-ratio: 3 / 2; overflow: hidden; border-radius: 0.5rem; container-type: inline-size }
canvas { position: absolute; inset: 0; width: 100%; height: 100% }
.plot { cursor: crosshair }
.sheet-night { animation: dusk 1.2s ease-out }

@keyframes dusk { from { opacity: 0 } }
