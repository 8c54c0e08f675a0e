// The first screen, which has a card for each game.
import icons { Icon }
import locale
import ../../src/account
import ../../src/games { Summary }
import ../../src/prizes
import ./layout { Shell }
import ./prizes_screen { PrizesWaiting }

view GamesScreen(before: Text? = none) at "/" in Shell {
  live page = await Server.games.list(before)
  live me = await Server.account.me()
  live won = await Server.prizes.own()

  <header>
    <h1>"Games"</h1>
    if @me.may.has(:run_games) {
      <a class="button primary" href="/new-game"><Icon name={icons.plus}/>"Set up a game"</a>
    }
  </header>
  <PrizesWaiting won={@won}/>
  if @page.games.is_empty() {
    <p class="empty">"There's no game yet. It will show here once the manager has set one up."</p>
  }
  <ul class="game-cards">
    for game in @page.games { <GameCard game={game}/> }
  </ul>
  <nav class="row">
    if before is not none { <a href="/">"Newest games"</a> }
    if @page.next is some(next) { <a href="/?before={next}" class="end">"Older games"</a> }
  </nav>
}

view GameCard(game: Summary) {
  <li class="card">
    <h3><a href="/games/{game.id}">{game.details.teams.matchup()}</a></h3>
    <p class="muted">"{game.details.title} · {locale.date_time(game.details.kickoff)}"</p>
  </li>
}
