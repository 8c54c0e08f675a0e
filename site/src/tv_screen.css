/* Everything is sized by the window, since nobody scrolls a television. */
.tv {
  display: grid;
  grid-template-columns: minmax(0, 115vh) minmax(20em, 1fr);
  place-content: center;
  align-items: start;
  gap: 2em;
  min-height: 100dvh;
  padding: 1em 2em;
  background: var(--background);
  color: var(--foreground);
  font-size: max(0.7rem, min(1.75vh, 1vw));
}
.wall, .beside { display: grid; grid-template-columns: minmax(0, 1fr); gap: 0.8em }
.tv :global(.card) { --gap: 0.6em; padding: 1em 1.25em }
.tv :global(.card h2) { font-size: 1.1em }

/* Whatever people have typed gets one line, so that the last quarter stays on the screen. */
h1,
.tv :global(.team-name),
.tv :global(.holding > *),
.tv :global(.next-scores h3),
.tv :global(.favored),
.tv :global(.quarters strong),
.tv :global(.prizes) { overflow: hidden; text-overflow: ellipsis; white-space: nowrap }

h1 { margin: 0; font-size: 1.6em; text-align: center }
h1 a { color: inherit; text-decoration: none }
.notice { font-size: 1.3em; text-align: center }
.notice strong { color: var(--amber); font-size: 2.4em }

@media (orientation: portrait) {
  .tv { grid-template-columns: minmax(0, 1fr); align-content: start; padding: 1em; font-size: max(0.85rem, 1.6vw) }
}
