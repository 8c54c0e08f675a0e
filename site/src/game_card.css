.game-card { position: relative; display: grid; grid-template-columns: minmax(0, min(9rem, 36%)) minmax(0, 1fr); align-items: center; gap: 1.25rem; margin: 0 }
.game-card:hover { border-color: var(--primary) }
.game-card > div { display: grid; justify-items: start; gap: 0.3rem; overflow-wrap: anywhere }
h3, p { margin: 0 }
h3 { font-size: 1.25rem }
h3 a { color: inherit; text-decoration: none }

/* The title's link covers the whole card. */
h3 a::after { content: ""; position: absolute; inset: 0 }

.standing { font-weight: 700 }
.own { color: var(--marked-text) }

rect { fill: light-dark(#f1efea, #26221e) }
.claimed { fill: light-dark(#b9c5cf, #4c5b68) }
.marked { fill: var(--marked-text) }
.edge { fill: var(--team) }
