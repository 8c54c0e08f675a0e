.game-cards { display: grid; grid-template-columns: repeat(auto-fill, minmax(min(26rem, 100%), 1fr)); gap: 1rem; padding: 0; list-style: none }
.how { display: grid; grid-template-columns: repeat(auto-fit, minmax(min(18rem, 100%), 1fr)); gap: 1rem 2rem; padding: 0; list-style: none }
.how li { display: grid; align-content: start; gap: 0.25rem; margin: 0; color: var(--muted-foreground) }
.how strong { color: var(--foreground) }
