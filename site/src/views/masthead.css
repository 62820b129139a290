.masthead { display: flex; flex-wrap: wrap; align-items: center; gap: 0 1.25rem; min-height: 3.75rem }
h1 { font-size: 1.6rem; font-style: italic; font-weight: 500; letter-spacing: 0; color: var(--glow) }
nav, .tools, .total { display: flex; align-items: center; gap: 0.25rem }
nav { flex: 1; white-space: nowrap; color: var(--muted-foreground) }
.total { margin-inline-end: 0.5rem; font-weight: 700; color: var(--gold) }

@media (max-width: 48rem) {
  .masthead { gap: 0; padding-block: 0.5rem 0.25rem }
  h1 { width: 100%; font-size: 1.3rem }
  nav, .tools { gap: 0; font-size: 0.8rem }
}
