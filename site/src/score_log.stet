// Who drew the digits and entered each score, so that anyone can check.
import locale
import ../../share/details { Teams }
import ../../share/scoresheet { ordinal }
import ../../src/board { Logged }

pub view ScoreLog(game_id: Text, teams: Teams) {
  live lines = Server.board.log(game_id)

  <section class="card stack score-log screen-only">
    <h2>"Score log"</h2>
    <ol class="list" tabindex="0" aria-label="Score log">
      for line in @lines else [] {
        <li>
          <div>
            <span class="event">{what_happened(line, teams)}</span>
            <small>"{line.staff} · {locale.date_time(line.at)}"</small>
          </div>
          <span class="number">{line.sheet.score().text()}</span>
        </li>
      }
    </ol>
  </section>
}

fn what_happened(line: Logged, teams: Teams) -> Text {
  match line.event {
    :locked => "Grid locked and digits drawn"
    :scored(side, points) => "{teams.name_of(side)} +{points}"
    :quarter_ended => "End of the {ordinal(line.sheet.quarters_ended())} quarter"
    :quarter_reopened => "{ordinal(line.sheet.quarter())} quarter reopened"
    :corrected => "Corrected to {line.sheet.scores.map(score => score.text()).join(", ")}"
  }
}
