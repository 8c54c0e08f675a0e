// The grid itself, with a team along each edge.
import ../../share/grid { Line, Square }
import ../../src/board { Board }
import ./board_facts { holding_at, initials }

// The squares of `marked_id` are tinted. The Tab key stops at one square, and the arrows move on
// from there.
pub view Grid(game: Board, marked_id: Str, on.pick: Square) {
  var cursor: Square = 1

  fn move_cursor(rows: Int, columns: Int) {
    row = Line.of(grid.row_of(@cursor) + rows) else return
    column = Line.of(grid.column_of(@cursor) + columns) else return
    Window.focus("square-{grid.square_at(row, column)}")
  }

  <div class="board">
    <p class="team home">{game.details.teams.home}</p>
    <p class="team away">{game.details.teams.away}</p>
    <table
      aria-label="The grid"
      on.keydown.up.prevent={move_cursor(-1, 0)}
      on.keydown.down.prevent={move_cursor(1, 0)}
      on.keydown.left.prevent={move_cursor(0, -1)}
      on.keydown.right.prevent={move_cursor(0, 1)}
    >
      <thead>
        <tr>
          <td></td>
          for _column in 0..10 { <th scope="col" class="digit home">"?"</th> }
        </tr>
      </thead>
      <tbody>
        for row in 0..10 {
          <tr>
            <th scope="row" class="digit away">"?"</th>
            for column in 0..10 {
              square = grid.square_at(row, column)
              <td>
                <Cell
                  game={game}
                  square={square}
                  marked_id={marked_id}
                  tabindex={if square == @cursor { 0 } else { -1 }}
                  on.focus={@cursor = square}
                  on.click={await on.pick(square)}
                />
              </td>
            }
          </tr>
        }
      </tbody>
    </table>
  </div>
}

view Cell(game: Board, square: Square, marked_id: Str, ...button) {
  live held = holding_at(game, square)

  <button
    id="square-{square}"
    class="plain square"
    class.claimed={@held is not none}
    class.marked={@held?.owner_id == marked_id}
    aria-label="Square {square}, {@held?.name else "free"}"
    ...
  >
    if @held is some(held) {
      <span class="name">{held.name}</span>
      <span class="initials">{initials(held.name)}</span>
    } else {
      <span class="numeral">"{square}"</span>
    }
  </button>
}
