// The grid itself, with a team along each edge.
import ../../share/grid { Line, Square }
import ../../share/scoresheet { Side }
import ../../src/board { Board }
import ./board_facts { holding_at, initials, squares_of }
import ./highlights { field_goal }

// The squares of `marked_id` are tinted. The Tab key stops at one square, and the arrows move on
// from there.
pub view Grid(game: Board, marked_id: Str, on.pick: Square) {
  var cursor: Square = 1

  fn move_cursor(rows: Int, columns: Int) {
    row = Line.of(grid.row_of(@cursor) + rows) else return
    column = Line.of(grid.column_of(@cursor) + columns) else return
    Window.focus("square-{grid.square_at(row, column)}")
  }

  <div class="board">
    <p class="team home">{game.details.teams.home}</p>
    <p class="team away">{game.details.teams.away}</p>
    <table
      aria-label="The grid"
      on.keydown.up.prevent={move_cursor(-1, 0)}
      on.keydown.down.prevent={move_cursor(1, 0)}
      on.keydown.left.prevent={move_cursor(0, -1)}
      on.keydown.right.prevent={move_cursor(0, 1)}
    >
      <thead>
        <tr>
          <td></td>
          for column in 0..10 { <EdgeDigit game={game} side={:home} line={column}/> }
        </tr>
      </thead>
      <tbody>
        for row in 0..10 {
          <tr>
            <EdgeDigit game={game} side={:away} line={row}/>
            for column in 0..10 {
              square = grid.square_at(row, column)
              <td>
                <Cell
                  game={game}
                  square={square}
                  marked_id={marked_id}
                  tabindex={if square == @cursor { 0 } else { -1 }}
                  on.focus={@cursor = square}
                  on.click={await on.pick(square)}
                />
              </td>
            }
          </tr>
        }
      </tbody>
    </table>
  </div>
}

view EdgeDigit(game: Board, side: Side, line: Line) {
  live digit =
    game.play.map(play => if side is :home { play.draw.home[line] } else { play.draw.away[line] })
  live is_lit = game.play?.sheet is some(sheet)
    and not sheet.is_final
    and @digit == sheet.score().of_side(side) % 10

  <th
    scope={if side is :home { "col" } else { "row" }}
    class="digit {side.name}"
    class.lit={@is_lit}
  >
    if @digit is some(digit) { "{digit}" } else { "?" }
  </th>
}

view Cell(game: Board, square: Square, marked_id: Str, ...button) {
  live held = holding_at(game, square)
  live kicker = highlights.field_goal_side(game, square)
  live ended = highlights.quarters_ended_on(game, square)

  <button
    id="square-{square}"
    class="plain square {@kicker?.name else ""}"
    class.claimed={@held is not none}
    class.marked={@held?.owner_id == marked_id}
    class.winner={@held is not none and not @ended.is_empty()}
    class.leading={highlights.leading_square(game) == square}
    class.field-goal={@kicker is not none}
    aria-label={highlights.describe(game, square)}
    ...
  >
    if @held is some(held) {
      <span class="name">{held.name}</span>
      <span class="initials">{initials(held.name)}</span>
    } else if game.play is none {
      <span class="numeral">"{square}"</span>
    }
    if @kicker is not none { <span class="tag kick">"+{field_goal}"</span> }
    if not @ended.is_empty() {
      <span class="tag ended">{@ended.map(quarter => "Q{quarter}").join(" ")}</span>
    }
  </button>
}

pub view Legend(game: Board, marked_id: Str) {
  <ul class="row legend">
    if highlights.leading_square(game) is not none {
      <li><span class="swatch leading"></span>"Holding now"</li>
      for side in Side.all {
        <li>
          <span class="swatch field-goal {side.name}"></span>
          "{game.details.teams.name_of(side)} field goal away"
        </li>
      }
    }
    if not squares_of(game, marked_id).is_empty() {
      <li><span class="swatch marked"></span>"Yours"</li>
    }
    <li><span class="swatch"></span>"Unclaimed"</li>
  </ul>
}
