// One game in the list, with a small picture of its grid.
import locale
import ../../share/grid { Square }
import ../../src/games { Summary }
import ./highlights

pub view GameCard(game: Summary, is_player: Bool) {
  live details = game.details

  <li class="card game-card">
    <Thumbnail game={game}/>
    <div>
      <span
        class="badge"
        class.success={game.is_open}
        class.warning={game.sheet?.is_final == false}
      >
        if game.sheet is none and not game.is_open {
          "Claims closed"
        } else {
          {highlights.stage(game.sheet)}
        }
      </span>
      <h3><a href="/games/{game.id}">{@details.teams.matchup()}</a></h3>
      <p class="muted">"{@details.title} · {locale.date_time(@details.kickoff)}"</p>
      <p class="standing">
        if game.sheet is some(sheet) {
          {@details.teams.with_score(sheet.score())}
        } else if game.is_open {
          "{(100 - game.claimed.size).with_noun("square", "squares")} left"
        } else if game.claimed.is_empty() {
          "Nobody claimed a square in time"
        }
      </p>
      if game.is_open and @details.closing_time is some(time) {
        <p>"Claims close {locale.date_time(time)}"</p>
      }
      if is_player { <p class="own">{own_share(game)}</p> }
    </div>
  </li>
}

fn own_share(game: Summary) -> Text {
  if game.is_open {
    return "You've claimed {game.own.size} of your {game.details.allowance}"
  }

  "You have {game.own.size.with_noun("square", "squares")}"
}

view Thumbnail(game: Summary) {
  <svg viewBox="0 0 111 111" aria-hidden="true">
    <rect class="edge home" x="11" y="1" width="99" height="7" rx="2"/>
    <rect class="edge away" x="1" y="11" width="7" height="99" rx="2"/>
    for square in 1..=100 { <Tile square={square} game={game}/> }
  </svg>
}

view Tile(square: Square, game: Summary) {
  <rect
    class.claimed={game.claimed.has(square)}
    class.marked={game.own.has(square)}
    x={11 + 10 * grid.column_of(square)}
    y={11 + 10 * grid.row_of(square)}
    width="9"
    height="9"
    rx="1.5"
  />
}
