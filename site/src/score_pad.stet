// Where staff enter the score.
import calls
import editing { Draft }
import widgets/dialog
import ../../share/details { Teams }
import ../../share/scoresheet { Score, Scoresheet, Side, by_quarter, ordinal }
import ../../src/board { Board }
import ../../src/scoring { Gain, GameScore }
import ./board_facts { holding_at }
import ./highlights

const gains: List<Gain> = [1, 2, 3, 6, 7]

const no_overtime =
  "Overtime doesn't count, so the last prize goes by the score when this quarter's clock runs out."

pub view ScorePad(game: Board, sheet: Scoresheet) {
  // If a colleague has just entered the same play, the next press is stopped once.
  live decision = calls.deciding_on(GameScore { game_id: game.id, sheet })
  var is_correcting = false

  fn end_quarter() {
    question = "End the {ordinal(sheet.quarter())} quarter?"
    detail = what_ending_means(game, sheet)
      + if sheet.quarter() == 4 { " {no_overtime}" } else { "" }
    if await dialog.confirm(question, detail, accept: "End it") {
      await Server.scoring.end_quarter(@decision.seen)
    }
  }

  fn reopen_quarter() {
    question = "Reopen the {ordinal(sheet.quarters_ended())} quarter?"
    detail = what_reopening_means(game.details.teams, sheet)
    if await dialog.confirm(question, detail, accept: "Reopen it") {
      await Server.scoring.reopen_quarter(@decision.seen)
    }
  }

  <section class="card stack score-pad screen-only">
    <h2>
      if sheet.is_final { "Spotted a mistake?" } else { "Enter the score" }
    </h2>
    if not sheet.is_final {
      for side in Side.all {
        team = game.details.teams.name_of(side)
        <div class="gains {side.name}">
          <span>{team}</span>
          for gain in gains {
            <button
              aria-label="{team} +{gain}"
              on.click={await Server.scoring.add_points(@decision.seen, side, gain)}
            >
              "+{gain}"
            </button>
          }
        </div>
      }
      <button class="primary" on.click={await end_quarter()}>
        "End the {ordinal(sheet.quarter())} quarter"
      </button>
    }
    <div class="row">
      <button class="link" on.click={@is_correcting = true}>"Correct the score"</button>
      if sheet.quarters_ended() > 0 {
        <button class="link end" on.click={await reopen_quarter()}>
          "Reopen Q{sheet.quarters_ended()}"
        </button>
      }
    </div>
  </section>
  if @is_correcting {
    <Correction
      game_id={game.id}
      teams={game.details.teams}
      scores={sheet.scores}
      on.close={@is_correcting = false}
    />
  }
}

fn what_ending_means(game: Board, sheet: Scoresheet) -> Text {
  score = game.details.teams.with_score(sheet.score())
  if highlights.leading_square(game) is some(square) and holding_at(game, square) is some(held) {
    return "At {score}, {held.name} wins."
  }

  "At {score}, the winning square is unclaimed."
}

fn what_reopening_means(teams: Teams, sheet: Scoresheet) -> Text {
  ended_at = sheet.scores[sheet.quarters_ended() - 1]
  opening = "It ended at {teams.with_score(ended_at)}, and has no winner until it's ended again."
  if sheet.score() == ended_at { return opening }
  "{opening} The total is now {teams.with_score(sheet.score())}, which will take the place of that score. To fix how that quarter ended, use “Correct the score” instead."
}

view Correction(game_id: Text, teams: Teams, scores: List<Score>, on.close) {
  var draft = Draft.of(by_quarter(scores))

  <dialog.Dialog aria-label="Correct the score" on.close={on.close()}>
    <form
      edits={edit @draft}
      key={game_id}
      on.submit={
        await Server.scoring.correct(game_id, form)
        await on.close()
      }
    >
      <hgroup>
        <h2>"Correct the score"</h2>
        <p>"Give the totals on the scoreboard, and not just each quarter's points."</p>
      </hgroup>
      for i, _row in @draft {
        <div class="totals">
          <div>
            <label>
              "{teams.away}, Q{i + 1}"
              <input type="number" value={edit @draft[i].score.away} required/>
            </label>
          </div>
          <div>
            <label>
              "{teams.home}, Q{i + 1}"
              <input type="number" value={edit @draft[i].score.home} required/>
            </label>
          </div>
        </div>
      }
      <footer>
        <button class="primary">"Save"</button>
        <button type="button" on.click={on.close()}>"Cancel"</button>
      </footer>
    </form>
  </dialog.Dialog>
}
