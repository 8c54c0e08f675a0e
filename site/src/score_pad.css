.score-pad > .primary, .score-pad > .row { width: 100% }
.gains { display: grid; grid-template-columns: repeat(5, 1fr); gap: 0.25rem }
.gains span { grid-column: 1 / -1; font-weight: 600 }
.gains button { min-height: 2.5rem; padding: 0; background: color-mix(in srgb, var(--team) 18%, transparent); font-weight: 700 }
.gains button:hover { background: var(--team); color: white }
.totals { display: grid; grid-template-columns: repeat(2, minmax(0, 1fr)); gap: 1rem }
