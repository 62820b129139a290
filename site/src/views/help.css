h2 { outline: none }
ol, ul { display: grid; gap: 0.5rem; padding-inline-start: 1.25rem }
strong { color: var(--glow) }
