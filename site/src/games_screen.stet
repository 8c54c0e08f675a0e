// The first screen, which has a card for each game.
import icons { Icon }
import ../../src/account
import ../../src/games { Summary }
import ../../src/prizes
import ./game_card { GameCard }
import ./layout { Shell }
import ./prizes_screen { PrizesWaiting }

view GamesScreen(before: Text? = none) at "/" in Shell {
  live page = await Server.games.list(before)
  live me = await Server.account.me()
  live won = await Server.prizes.own()
  live by_kickoff = @page.games.sorted_by(game => game.details.kickoff)
  live to_come = @by_kickoff.filter(game => game.sheet?.is_final != true)
  live finished = @by_kickoff.filter(game => game.sheet?.is_final == true).reversed()

  <header>
    <h1>"Games"</h1>
    if @me.may.has(:run_games) {
      <a class="button primary" href="/new-game"><Icon name={icons.plus}/>"Set up a game"</a>
    }
  </header>
  <PrizesWaiting won={@won}/>
  if @page.games.is_empty() {
    <p class="empty">"There's no game yet. It will show here once the manager has set one up."</p>
  }
  <Cards games={@to_come} is_player={@me.may.has(:play)}/>
  if not @finished.is_empty() {
    <h2>"Finished"</h2>
    <Cards games={@finished} is_player={@me.may.has(:play)}/>
  }
  if before is not none or @page.next is not none {
    <nav class="row">
      if before is not none { <a href="/">"Newest games"</a> }
      if @page.next is some(next) { <a href="/?before={next}" class="end">"Older games"</a> }
    </nav>
  }
  <HowItWorks/>
}

view Cards(games: List<Summary>, is_player: Bool) {
  if not games.is_empty() {
    <ul class="game-cards">
      for game in games { <GameCard game={game} is_player={is_player}/> }
    </ul>
  }
}

view HowItWorks() {
  <section>
    <h2>"How it works"</h2>
    <ol class="how">
      <li>
        <strong>"1. Claim your squares"</strong>
        "It's free. Pick any that are open, up to the game's allowance, before claims close."
      </li>
      <li>
        <strong>"2. The digits are drawn"</strong>
        "The grid locks at its closing time, or when the manager locks it. Then 0 to 9 are shuffled along each team's edge, and we email you your digits."
      </li>
      <li>
        <strong>"3. Each quarter has a winner"</strong>
        "The score's last digits pick the square. If it's unclaimed, its prize passes to the next quarter, and after the fourth it isn't awarded."
      </li>
      <li>
        <strong>"4. Overtime doesn't count"</strong>
        "The last prize goes by the score when the fourth quarter's clock runs out."
      </li>
      <li>
        <strong>"5. Winners get an email"</strong>
        "It comes about ten minutes after we enter the score, and we write again if a correction changes what you've won. You can turn these emails off on your account page."
      </li>
      <li>
        <strong>"6. Collect at the counter"</strong>
        "Your prize waits there for you, whether or not you got an email."
      </li>
    </ol>
  </section>
}
