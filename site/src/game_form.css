.game-form { width: min(44rem, 100%); margin-inline: auto }
.card { display: grid; gap: 1rem }
.pair { display: grid; grid-template-columns: repeat(auto-fill, minmax(16rem, 1fr)); gap: 1rem; align-items: start }
