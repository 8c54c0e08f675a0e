.board {
  container-type: inline-size;
  display: grid;
  grid-template: ". home" auto "away grid" auto / auto minmax(0, 1fr);
  gap: 3px;
  print-color-adjust: exact;
}

/* Each team's name is on a length of pipe, with a coupling at either end. */
.team {
  --across: to bottom;
  border-inline: 0.6em solid #0004;
  border-radius: 4px;
  background: linear-gradient(var(--across), #fff1, #fff3 25%, #0000 55%, #0004), var(--team);
  background-origin: border-box;
  color: white;
  font-size: clamp(0.7rem, 2.1cqw, 1.6rem);
  font-weight: 800;
  letter-spacing: 0.18em;
  line-height: 1.8;
  text-align: center;
  text-transform: uppercase;
}
.team.home { grid-area: home; margin: 0 2px 0 6cqw }
.team.away { --across: to right; grid-area: away; margin: 4.9cqw 0 2px; writing-mode: vertical-rl; rotate: 180deg }

table { grid-area: grid; width: 100%; table-layout: fixed; border-collapse: separate; border-spacing: clamp(1px, 0.4cqw, 4px) }
th, td { padding: 0; border: 0; background: none }
thead td { width: 5.2cqw }

.digit {
  height: 4.2cqw;
  border-radius: 4px;
  background: color-mix(in srgb, var(--team) 16%, transparent);
  color: light-dark(var(--team), color-mix(in srgb, var(--team) 35%, white));
  font-size: clamp(0.8rem, 2.5cqw, 2rem);
  font-weight: 800;
  line-height: 1;
  text-align: center;
  vertical-align: middle;
}

.lit { background: var(--team); color: white }

.square {
  position: relative;
  display: grid;
  place-items: center;
  width: 100%;
  height: 6.6cqw;
  min-height: 0;
  padding: 0 1px;
  border: 1px solid var(--border);
  border-radius: 4px;
  background: var(--card);
  font-size: clamp(0.65rem, 1.45cqw, 1.1rem);
  line-height: 1.15;
  text-align: center;
}
.square:hover { border-color: var(--primary) }
.square[aria-busy] { opacity: 0.5 }
.claimed { border-color: transparent; background: light-dark(#e4e9ed, #2b353e) }
.winner { background: color-mix(in srgb, var(--won) 28%, var(--card)); font-weight: 700 }
.field-goal { background: color-mix(in srgb, var(--team) 35%, var(--card)); font-weight: 700 }
.marked { background: var(--marked); color: white; font-weight: 700 }

.leading { background: var(--amber); color: var(--night); font-weight: 800 }
.square.leading { z-index: 1; box-shadow: 0 0 0 2px var(--night), 0 0 1em 0.3em var(--amber) }
.field-goal { box-shadow: 0 0 0 2px var(--background), 0 0 0 4px var(--team) }

.tag { position: absolute; z-index: 2; padding: 0 0.35em; border-radius: 1em; color: white; font-size: 0.9em; font-weight: 700; line-height: 1.35; white-space: nowrap }
.kick { top: -0.7em; right: -0.5em; background: var(--team) }
.ended { bottom: -0.5em; left: -0.2em; background: #66707a }
.winner .ended { background: var(--won) }

.numeral { color: var(--muted-foreground) }
.name { display: -webkit-box; max-width: 100%; overflow: hidden; overflow-wrap: anywhere; white-space: normal; -webkit-box-orient: vertical; -webkit-line-clamp: 3 }
.initials { display: none; font-weight: 600; text-transform: uppercase }

.legend { --gap: 0.5em 1.25em; justify-content: center; margin: 0; padding: 0; font-size: 0.9em; print-color-adjust: exact }
.legend li { display: flex; align-items: center; gap: 0.5em; margin: 0 }
.swatch { flex: none; width: 1em; height: 1em; border: 1px solid var(--border); border-radius: 3px }
.swatch.field-goal { border: 2px solid var(--team); box-shadow: none }

@media (width < 40rem) {
  .square { height: 9cqw; font-size: 0.72rem }
  .tag { padding: 0 0.25em; font-size: 0.75em }
  .ended { bottom: -0.2em }
  .kick { top: -0.45em }
  .name { display: none }
  .initials { display: block }
}
