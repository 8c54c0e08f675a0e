// The board for a television behind the counter. It fills the window, and follows the score.
import locale
import ../../src/board { Board }
import ./board_facts { why_closed }
import ./grid_view { Grid, Legend }
import ./layout { Layout }
import ./quarters { Quarters }
import ./scoreboard { NextScores, Scoreboard }

view TvScreen(id: Text) at "/games/{id}/tv" in Layout {
  live game = await Server.board.show(id)

  task live { await Server.follow_changes() }

  <title>{@game.details.teams.matchup()}</title>
  <main class="tv dark">
    <div class="wall">
      <Grid game={@game} marked_id="" on.pick={}/>
      if @game.play is not none { <Legend game={@game} marked_id=""/> }
    </div>
    <div class="beside">
      <h1><a href="/games/{id}" data-tip="Leave the TV view">{@game.details.title}</a></h1>
      if @game.play is some(play) {
        <Scoreboard game={@game} sheet={play.sheet}/>
        if not play.sheet.is_final { <NextScores game={@game} my_id=""/> }
      } else if @game.is_open {
        <SquaresLeft game={@game}/>
      } else {
        <section class="card notice">
          <strong>"Claims closed"</strong>
          <p>{why_closed(@game)}</p>
        </section>
      }
      <Quarters game={@game}/>
    </div>
  </main>
}

view SquaresLeft(game: Board) {
  live left = 100 - game.claims.size

  <section class="card notice">
    <strong>"{@left.with_noun("square", "squares")} left"</strong>
    if @left > 0 {
      <p>"It's free, with up to {game.details.allowance} each. Ask at the counter."</p>
    }
    if game.details.closing_time is some(time) { <p>"Claims close {locale.date_time(time)}."</p> }
    <p class="muted">"Kickoff is {locale.date_time(game.details.kickoff)}."</p>
  </section>
}
