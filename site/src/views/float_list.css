.floats { display: grid; gap: 0.3rem; margin: 0; padding: 0; list-style: none }
.floats:not(:has(li)) { display: none }
li, .spares { display: flex; align-items: center; gap: 0.5rem; margin: 0; line-height: 1.2 }
li div { display: grid; flex: 1 }
small { color: var(--muted-foreground) }
.hauls { color: var(--glow) }
.hauls span { white-space: nowrap }
.spares { gap: 0.25rem }

.buoy {
  flex: none;
  width: 1.7rem;
  line-height: 1.7rem;
  text-align: center;
  font-size: 0.75rem;
  font-weight: 700;
  color: #fff;
  clip-path: polygon(50% 0, 100% 50%, 50% 100%, 0 50%);
}

.timing { padding: 0.2rem 0.55rem; border-radius: 1rem; font-size: 0.75rem; white-space: nowrap; background: #1d3650 }
.timing.fits { font-weight: 700; color: #2a0618; background: var(--intake) }
