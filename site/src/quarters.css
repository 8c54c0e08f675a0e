.quarters { display: grid; gap: 0.6em; margin: 0; padding: 0; list-style: none }
li { display: grid; grid-template-columns: auto minmax(0, 1fr) auto; align-items: center; gap: 0.75em; margin: 0 }
li div { display: grid; line-height: 1.3; overflow-wrap: anywhere }
.quarter { display: grid; place-items: center; width: 2.3em; height: 2.3em; border-radius: 50%; background: var(--muted); font-size: 0.9em; font-weight: 700 }
.won .quarter { background: var(--won); color: white }
.prizes.muted { font-size: 0.9em }
.number { font-weight: 700 }
