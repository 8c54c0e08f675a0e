// The score, who holds the quarter, and whom the next score would favor.
import locale
import ../../share/scoresheet { Points, Scoresheet, Side }
import ../../src/board { Board }
import ./board_facts { holding_at }
import ./highlights { field_goal }

pub view Scoreboard(game: Board, sheet: Scoresheet) {
  <section class="scoreboard" aria-label="Scoreboard" aria-live="polite">
    <p class="stage">{highlights.stage(sheet)}</p>
    for side in Side.all {
      points = sheet.score().of_side(side)
      <p class="side {side.name}">
        <span class="team-name">{game.details.teams.name_of(side)}</span>
        " "
        // The last digit is the one that counts, so it's lit.
        <span class="points">
          if points >= 10 { "{points / 10}" } <b>"{points % 10}"</b>
        </span>
      </p>
    }
    if highlights.leading_square(game) is some(square) {
      prizes = locale.list(game.quarters[sheet.quarter() - 1].prizes)
      <p class="holding">
        <small>"Holding now"</small>
        if holding_at(game, square) is some(held) {
          <strong>{held.name}</strong>
          <small>"for {prizes}"</small>
        } else {
          <strong>"Nobody"</strong>
          <small>
            "{prizes} would {if sheet.quarter() < 4 { "pass on" } else { "go unawarded" }}"
          </small>
        }
      </p>
    }
  </section>
}

table NextScore      | label: Str           | points: Points {
  field_goal         | "Field goal"         | field_goal
  touchdown_and_kick | "Touchdown and kick" | 7
  touchdown          | "Touchdown alone"    | 6
  touchdown_and_two  | "Touchdown and two"  | 8
  safety             | "Safety"             | 2
  extra_point        | "Extra point"        | 1
}

pub view NextScores(game: Board, my_id: Str) {
  <section class="card stack">
    <h2>"Whom the next score favors"</h2>
    <div class="next-scores">
      for side in Side.all {
        <div class={side.name}>
          <h3>"{game.details.teams.name_of(side)} score"</h3>
          <ul>
            for next in NextScore.all {
              held =
                holding_at(game, highlights.square_after(game, side, next.points) else continue)
              <li class.mine={held?.owner_id == my_id} class.muted={held is none}>
                <span class="gain" tabindex="0" data-tip={next.label}>"+{next.points}"</span>
                " "
                <span class="favored">{held?.name else "Nobody"}</span>
              </li>
            }
          </ul>
        </div>
      }
    </div>
  </section>
}
