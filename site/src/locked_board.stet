// The board once its digits are drawn.
import widgets/toasts
import ../../share/grid { Square }
import ../../share/scoresheet { Scoresheet }
import ../../src/account { Me }
import ../../src/board { Board }
import ./board_facts { holding_at, squares_of }
import ./grid_view { Grid, Legend }
import ./highlights { digits_of }
import ./quarters { Quarters }
import ./score_log { ScoreLog }
import ./score_pad { ScorePad }
import ./scoreboard { NextScores, Scoreboard }

pub view LockedBoard(game: Board, sheet: Scoresheet, me: Me) {
  fn explain(square: Square) {
    toasts.show("{holding_at(game, square)?.name else "Nobody"} has {digits_of(game, square)}.")
  }

  <div class="game-layout">
    <div class="stack lead">
      <Scoreboard game={game} sheet={sheet}/>
      if me.may.has(:keep_score) {
        if squares_of(game, me.id).is_empty() {
          <ScorePad game={game} sheet={sheet}/>
        } else {
          <p class="alert screen-only">
            "You have a square in this game, so a colleague has to enter its score and hand over its prizes."
          </p>
        }
      }
    </div>
    <div class="stack grid-area">
      <Grid game={game} marked_id={me.id} on.pick={explain(value)}/>
      <Legend game={game} marked_id={me.id}/>
    </div>
    <div class="stack panels">
      if not sheet.is_final { <NextScores game={game} my_id={me.id}/> }
      <Quarters game={game}/>
    </div>
    <div class="stack under-grid">
      <OwnDigits game={game} my_id={me.id}/>
      <ScoreLog
        game_id={game.id}
        teams={game.details.teams}
        shows_emails={me.may.has(:see_people)}
      />
    </div>
  </div>
}

view OwnDigits(game: Board, my_id: Str) {
  live pairs = squares_of(game, my_id).map(square => digits_of(game, square)).sorted()

  if not @pairs.is_empty() {
    <section class="card stack">
      <h2>"Your digits"</h2>
      <ul class="row chips own-digits">
        for pair in @pairs { <li class="badge">{pair}</li> }
      </ul>
    </section>
  }
}
