header { display: flex; justify-content: space-between; align-items: center; gap: 0.5rem }
h2 { color: var(--glow); outline: none }
.stars { display: flex; font-size: 1.15rem; color: #3c5872 }
.won { color: var(--gold) }
.won :global(svg) { fill: currentColor }
