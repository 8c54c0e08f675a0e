@import "stet/look";

/* The colors come from the trade: copper pipe, blue steel, and the amber of a scoreboard. */
@palette { color: #b4501e; gray: warm }

:root {
  --copper: #b4501e;
  --steel: light-dark(#2f6a94, #337ab0);
  --night: #14222e;
  --amber: #ffc53d;
  --marked: #6a4bb0;
  --marked-text: light-dark(var(--marked), #bda8f0);
  --won: #1f7a4a;
}

.home { --team: var(--copper) }
.away { --team: var(--steel) }

.chips { --gap: 0.375rem; margin: 0; padding: 0 }
.chips li { max-width: 100%; margin: 0; overflow-wrap: anywhere; white-space: normal }

.two-lines { display: inline-grid; justify-items: start; line-height: 1.35 }
.two-lines small { color: var(--muted-foreground) }

/* A column of what people have typed, which mustn't push a table's buttons out of view. */
td.typed { min-width: 9rem; white-space: normal; overflow-wrap: anywhere }
.why-not { display: block; padding-block: 0.375rem; white-space: normal; line-height: 1.35 }

/* A question may quote what people have typed. */
dialog.confirm { white-space: normal; overflow-wrap: anywhere }

.account { display: flex; align-items: center; gap: 0.5rem; color: inherit; text-decoration: none }

.card h2 { font-size: 1rem }
.alert { max-width: none }
.list small { white-space: normal }
form.card { align-content: start }
.card.stack { --gap: 0.75rem }

/* On a phone, the panel that leads goes above the grid, and the rest go below it. */
.game-layout {
  display: grid;
  grid-template: "grid lead" min-content "grid panels" min-content "under panels" 1fr / minmax(0, 1fr) 21rem;
  align-items: start;
  gap: 1rem 1.5rem;
}
.lead { grid-area: lead }
.grid-area { grid-area: grid }
.panels { grid-area: panels }
.under-grid { grid-area: under }

@media (max-width: 62rem) {
  .game-layout { grid-template: "lead" "grid" "panels" "under" / minmax(0, 1fr) }
}

@media print { .screen-only, .shell > header > .row { display: none } }

.welcome { display: grid; grid-template-columns: 1fr 1fr; align-items: center; min-height: 100dvh }
.pitch {
  display: grid;
  align-content: center;
  align-self: stretch;
  gap: 1.25rem;
  padding: clamp(1.5rem, 6vw, 5rem);
  color: #dbe5ec;
  background:
    linear-gradient(#ffffff0d 2px, transparent 0) 0 0 / 4rem 4rem,
    linear-gradient(90deg, #ffffff0d 2px, transparent 0) 0 0 / 4rem 4rem,
    var(--night);
}
.pitch p { margin: 0; font-size: 1.1rem }
.pitch .brand { display: flex; align-items: center; gap: 0.5rem; color: var(--amber); font-weight: 700 }
.pitch .slogan { color: white; font-size: clamp(1.6rem, 3.6vw, 3rem); font-weight: 800; line-height: 1.1 }

@media (max-width: 48rem) {
  .welcome { grid-template-columns: 1fr; align-content: start; gap: 1.5rem; padding-bottom: 1.5rem }
}

.sign-in { width: min(24rem, 100% - 2rem); margin-inline: auto }
.signed-out { visibility: hidden }
.sign-in-again { width: 26rem; border: 0; background: none; box-shadow: none }
.sign-in-again[open] { display: grid; gap: 1rem }
.sign-in-again > .row { order: -1 }
.sign-in-again::backdrop { background: var(--background) }
