.deck { grid-template-columns: minmax(0, 1fr) 16rem auto; align-items: center; gap: 0.5rem 1.5rem }
.drop { display: grid; gap: 0.3rem; justify-items: center }
.drop button { min-height: 2.75rem; font-size: 1rem }

.dial { position: relative; display: grid; font-size: 0.85rem; color: var(--muted-foreground); border-radius: 0.25rem }
.dial:has(:focus-visible) { outline: 2px solid var(--glow); outline-offset: 4px }
.dial strong { color: var(--foreground) }
.dial svg { width: 100% }
.hours { position: absolute; inset: 1.2rem 0 0; width: 100%; height: calc(100% - 1.2rem); margin: 0; opacity: 0; cursor: pointer }
rect { fill: #1d4160 }
rect.chosen { fill: var(--gold) }
text { font-size: 10px; text-anchor: middle; fill: #cfe0ee }
text.chosen { fill: #12263a; font-weight: 700 }

@media (max-width: 70rem) {
  .deck { grid-template-columns: minmax(0, 16rem) 8rem; justify-content: space-between; column-gap: 0.75rem }
  .advice { grid-column: 1 / -1; order: 1 }
}
