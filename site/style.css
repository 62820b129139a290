@import "stet/look";

@palette { color: #5fe3d0; gray: cool }

:root {
  --font-heading: "Iowan Old Style", "Palatino Linotype", Palatino, Georgia, serif;
  --background: light-dark(#fff, #081423);
  --popover: light-dark(#fff, #0f2033);
  --card: light-dark(#fff, #0f2033);
  --secondary: light-dark(#e6eef5, #19314a);
  --accent: light-dark(#e6eef5, #19314a);
  --muted: light-dark(#e6eef5, #162b41);
  --border: #22394f;
  --muted-foreground: light-dark(#44586b, #9db2c5);
  --glow: #7df3e1;
  --intake: #ff7ab8;
  --gold: #ffd166;
}

/* The chart is as large as it can be while its controls still fit in the window. */
.office {
  --side: 21.5rem;
  max-width: max(60rem, (100dvh - 12.4rem) * 1.5 + var(--side) + 3rem);
  margin-inline: auto;
  padding: 0 1rem 1rem;
}

.office > main { display: grid; grid-template-columns: minmax(0, 1fr) var(--side); gap: 1rem; align-items: start }
.table { container-type: inline-size }
.table, .office aside { display: grid; gap: 0.75rem; grid-template-columns: minmax(0, 1fr) }

.panel { display: grid; gap: 0.5rem; padding: 0.8rem 1rem; border: 1px solid var(--border); border-radius: 0.5rem; background: var(--card) }
.panel > :is(h2, p), .office header :is(h1, h2, p) { margin: 0 }
.panel h2 { font: 500 1.2rem / 1.2 var(--font-heading); letter-spacing: 0 }

.office > .alert { margin-block: 0 0.75rem }
.loading { display: flex; gap: 0.75rem; align-items: center; justify-content: center; min-height: 70dvh }

@media (max-width: 58rem) {
  .office { padding-inline: 0.5rem }
  .office > main { grid-template-columns: minmax(0, 1fr); gap: 0.75rem }
}
