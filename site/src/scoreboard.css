.scoreboard {
  display: grid;
  grid-template-columns: 1fr 1fr;
  gap: 0.5em 1em;
  padding: 1em 1.25em;
  border-radius: var(--radius);
  background: var(--night);
  color: white;
  text-align: center;
  print-color-adjust: exact;
}
.scoreboard p { min-width: 0; margin: 0; overflow-wrap: anywhere }
.stage { grid-column: span 2; color: #b9c8d4; font-size: 0.85em; font-weight: 700; letter-spacing: 0.14em; text-transform: uppercase }
.side { display: grid; align-content: space-between; border-bottom: 0.25em solid var(--team) }
.team-name { font-weight: 700 }
.points { font-size: 3.4em; font-weight: 800; font-variant-numeric: tabular-nums; line-height: 1.15 }
.points b { color: var(--amber); font-weight: inherit }
.holding { display: grid; grid-column: span 2; padding-top: 0.4em }
.holding small { color: #b9c8d4; font-size: 0.9em }
.holding strong { color: var(--amber); font-size: 1.5em; line-height: 1.25 }

.next-scores { display: grid; grid-template-columns: repeat(2, minmax(0, 1fr)); gap: 0.75em }
h3 { margin: 0 0 0.5em; padding-bottom: 0.25em; border-bottom: 2px solid var(--team); font-size: 0.9em; overflow-wrap: anywhere }
ul { display: grid; gap: 0.45em; margin: 0; padding: 0; list-style: none }
li { display: flex; align-items: baseline; gap: 0.4em; min-width: 0; margin: 0; font-size: 0.93em; line-height: 1.3; overflow-wrap: anywhere }
li.mine { color: var(--marked-text); font-weight: 700 }
.gain { flex: none; width: 2em; border-radius: 4px; background: var(--muted); color: var(--foreground); font-weight: 700; text-align: center }

/* A field goal's tag matches the one on the grid. */
li:first-child .gain { background: var(--team); color: white }
