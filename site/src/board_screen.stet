// One game's screen.
import icons { Icon }
import locale
import ../../src/account
import ../../src/board
import ./claiming { OpenBoard }
import ./counter_claims { CounterBoard }
import ./layout { Shell }

view BoardScreen(id: Text) at "/games/{id}" in Shell {
  live game = await Server.board.show(id)
  live me = await Server.account.me()
  live details = @game.details

  <title>{@details.teams.matchup()}</title>
  <header>
    <hgroup>
      <h1>{@details.teams.matchup()}</h1>
      <p>"{@details.title} · {locale.date_time(@details.kickoff)}"</p>
    </hgroup>
    <div class="row">
      if @me.may.has(:run_games) {
        <a class="button ghost" href="/games/{id}/edit"><Icon name={icons.pencil}/>"Edit"</a>
      }
    </div>
  </header>
  if @me.may.has(:help_customers) {
    <CounterBoard game={@game}/>
  } else {
    <OpenBoard game={@game} me={@me}/>
  }
}
