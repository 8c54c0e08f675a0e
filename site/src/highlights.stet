// Which squares the score picks out.
import ../../share/grid { Square }
import ../../share/scoresheet { Points, Quarter, Score, Scoresheet, Side }
import ../../src/board { Board }
import ./board_facts { holding_at }

pub const field_goal = 3

pub fn stage(sheet: read Scoresheet?) -> Text {
  drawn = sheet else return "Claims open"
  if drawn.is_final { return "Final" }
  if drawn == Scoresheet() {
    "Digits drawn"
  } else {
    "{scoresheet.ordinal(drawn.quarter())} quarter"
  }
}

// The square that would win if the quarter ended after `side` scored that many more points. It's
// none before the draw and after the game.
pub fn square_after(game: Board, side: Side, points: Points) -> Square? {
  play = try game.play
  if play.sheet.is_final { return none }
  play.draw.square_for(try play.sheet.score().plus(side, points))
}

pub fn holding_square(game: Board) -> Square? { square_after(game, :home, 0) }

// The team whose field goal would move the lead to this square, if there is one.
pub fn field_goal_side(game: Board, square: Square) -> Side? {
  Side.all.first_where(side => square_after(game, side, field_goal) == square)
}

// The quarters that ended on this square, whether or not anyone had claimed it.
pub fn quarters_ended_on(game: Board, square: Square) -> List<Quarter> {
  play = game.play else return []
  scoresheet.quarters.filter(quarter => {
    play.sheet.score_after(quarter) is some(score) and play.draw.square_for(score) == square
  })
}

// Says what a square's colors and tags show, for a screen reader.
pub fn describe(game: Board, square: Square) -> Text {
  var parts: List<Text> = ["Square {square}"]
  parts.push(
    holding_at(game, square)?.name else if game.play is none { "free" } else { "unclaimed" }
  )
  if holding_square(game) == square { parts.push("holding now") }
  if field_goal_side(game, square) is some(side) {
    parts.push("a {game.details.teams.name_of(side)} field goal away")
  }

  for quarter in quarters_ended_on(game, square) {
    parts.push("{scoresheet.ordinal(quarter)} quarter's square")
  }

  parts.join(", ")
}

// The last digits that a square needs, as in "Packers 3, Bears 7".
pub fn digits_of(game: Board, square: Square) -> Text {
  draw = game.play?.draw else return ""
  digits = Score { away: draw.away[grid.row_of(square)], home: draw.home[grid.column_of(square)] }
  game.details.teams.with_score(digits)
}
