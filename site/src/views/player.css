.player { grid-template-columns: 6.5rem 1fr auto; align-items: center; gap: 0.15rem 1.25rem; font-variant-numeric: tabular-nums }
button { grid-row: span 3; min-height: 2.75rem }
.time, .key { grid-column: 2 / -1; width: 100% }
.caught { color: var(--intake) }

@media (max-width: 36rem) {
  .player { grid-template-columns: 6.5rem 1fr }
  button { grid-row: span 2 }
  .time, .key { grid-column: 1 / -1 }
}
