#viewport, .frame { container-type: inline-size }

/* The swarm crosses the whole chart, so that has to fit in the window, with its zoom buttons. */
.by-night { width: min(100%, (100svh - 2.75rem) * 3 / 2); margin-inline: auto; scroll-margin-block: 0.25rem }

/* With the player and the deck both under it, it gives up some height so that they fit too. */
@media (width > 58rem) and (height >= 40rem) {
  .by-night.over-deck { width: min(100%, (100svh - 18.25rem) * 3 / 2) }
}

/* The zoom buttons lie over the chart, so those that can do nothing are left off. */
.frame :global(button:is(:disabled, [aria-disabled="true"])) { display: none }
.frame :global(:has(> [aria-label="Zoom in"])) { flex-direction: row-reverse }

/* On a small chart they'd cover a cove, so they go below it. */
@container (max-width: 42rem) {
  .frame { padding-bottom: 2.25rem }
  .frame :global(:has(> [aria-label="Zoom in"])) { inset: auto 0 0 auto }
}

.chart { position: relative; width: 100cqw; aspect-ratio: 3 / 2; overflow: hidden; border-radius: 0.5rem }
