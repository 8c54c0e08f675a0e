.game-form { width: min(44rem, 100%); margin-inline: auto }
.pair { display: grid; grid-template-columns: repeat(auto-fill, minmax(16rem, 1fr)); gap: 1rem; align-items: start }
.closing { --gap: 0.375rem }
.closing button { width: fit-content }
