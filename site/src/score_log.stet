// Who drew the digits and entered each score, so that anyone can check.
import locale
import ../../share/details { Teams }
import ../../share/scoresheet { ordinal }
import ../../src/board { Logged }
import ../../src/scoring { Scorer }

pub view ScoreLog(game_id: Text, teams: Teams, shows_emails: Bool) {
  if shows_emails {
    <LogForStaff game_id={game_id} teams={teams}/>
  } else {
    <Log game_id={game_id} teams={teams} scorers={[]}/>
  }
}

view LogForStaff(game_id: Text, teams: Teams) {
  live scorers = Server.scoring.scorers(game_id)

  <Log game_id={game_id} teams={teams} scorers={@scorers else []}/>
}

view Log(game_id: Text, teams: Teams, scorers: List<Scorer>) {
  var before: Size? = none
  live lines = Server.board.log(game_id, @before)
  live oldest = @lines?.last()?.number else 0

  <section class="card stack score-log screen-only">
    <h2>"Score log"</h2>
    <ol class="list" tabindex="0" aria-label="Score log">
      for line in @lines else [] {
        <li>
          <div>
            <span class="event">{what_happened(line, teams)}</span>
            <small>
              if line.staff is some(name) { "{name} · " }
              {locale.date_time(line.at)}
            </small>
            if scorers.first_where(it => it.id == line.staff_id) is some(scorer) {
              <small class="email">{scorer.email}</small>
            }
          </div>
          <span class="number">{line.sheet.score().text()}</span>
        </li>
      }
    </ol>
    if @oldest > 0 or @before is not none {
      <div class="row">
        <button class="link" disabled={@before is none} on.click={@before = none}>
          "Latest entries"
        </button>
        <button class="link end" disabled={@oldest == 0} on.click={@before = @oldest}>
          "Earlier entries"
        </button>
      </div>
    }
  </section>
}

fn what_happened(line: Logged, teams: Teams) -> Text {
  match line.event {
    :locked => "Grid locked and digits drawn"
    :locked_itself => "The grid locked itself and drew its digits"
    :scored(side, points) => "{teams.name_of(side)} +{points}"
    :quarter_ended => "End of the {ordinal(line.sheet.quarters_ended())} quarter"
    :quarter_reopened => "{ordinal(line.sheet.quarter())} quarter reopened"
    :corrected => "Corrected to {line.sheet.scores.map(score => score.text()).join(", ")}"
  }
}
