.sheet-night { animation: dusk 1.2s ease-out }

@keyframes dusk { from { opacity: 0 } }
