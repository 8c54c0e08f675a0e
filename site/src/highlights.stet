// Which squares the score picks out.
import ../../share/grid { Square }
import ../../share/scoresheet { Points, Quarter, Score, Scoresheet, Side }
import ../../src/board { Board }
import ./board_facts { holding_at }

pub const field_goal = 3

pub fn stage(sheet: read Scoresheet?) -> Text {
  drawn = sheet else return "Claims open"
  if drawn.is_final { return "Final" }
  if drawn == Scoresheet() {
    "Digits drawn"
  } else {
    "{scoresheet.ordinal(drawn.quarter())} quarter"
  }
}

// Whether the digits above and beside this square would be the score's last ones, if `side` scored
// that many more points. That's never so before the draw, after the game, or for a score that's
// more than a scoreboard holds.
spec fn would_lead(game: Board, square: Square, side: Side, points: Int) -> Bool {
  play = game.play else return false
  away = play.sheet.score().away + if side is :away { points } else { 0 }
  home = play.sheet.score().home + if side is :home { points } else { 0 }
  not play.sheet.is_final
    and max(away, home) <= 999
    and play.draw.away[(square - 1) / 10] == away % 10
    and play.draw.home[(square - 1) % 10] == home % 10
}

// The square that would win if the quarter ended after `side` scored that many more points. It's
// none before the draw and after the game.
pub fn square_after(game: Board, side: Side, points: Points) -> Square? {
  claim every square: Square { (result == square) == would_lead(game, square, side, points) }

  play = try game.play
  if play.sheet.is_final { return none }
  play.draw.square_for(try play.sheet.score().plus(side, points))
}

pub fn leading_square(game: Board) -> Square? {
  claim every square: Square { (result == square) == would_lead(game, square, :home, 0) }
  claim (result is not none) == (game.play?.sheet.is_final == false)

  square_after(game, :home, 0)
}

// The team whose field goal would move the lead to this square, if there is one.
pub fn field_goal_side(game: Board, square: Square) -> Side? {
  claim every side: Side { (result == side) == would_lead(game, square, side, 3) }

  Side.all.first_where(side => square_after(game, side, field_goal) == square)
}

// The quarters that ended on this square, whether or not anyone had claimed it.
pub fn quarters_ended_on(game: Board, square: Square) -> List<Quarter> {
  claim every quarter: Quarter {
    result.has(quarter)
      == (game.play is some(drawn)
        and drawn.sheet.score_after(quarter) is some(closing)
        and drawn.draw.square_for(closing) == square)
  }

  play = game.play else return []
  scoresheet.quarters.filter(quarter => {
    play.sheet.score_after(quarter) is some(score) and play.draw.square_for(score) == square
  })
}

// Nobody is shown as the holder and then loses the quarter with no more points scored.
pub proof fn the_holder_wins_if_the_quarter_ends(game: Board, ended: Board, square: Square) {
  claim if leading_square(game) == square
      and game.play is some(before)
      and ended.play is some(after)
      and after.draw == before.draw
      and after.sheet == before.sheet.with_quarter_ended() {
    quarters_ended_on(ended, square).has(before.sheet.quarter())
  }
}

// And whoever is told that a score would favor them is the holder once it's been entered.
pub proof fn the_favored_square_takes_over(game: Board, scored: Board, side: Side, points: Points) {
  claim if square_after(game, side, points) is some(square)
      and game.play is some(before)
      and scored.play is some(after)
      and after.draw == before.draw
      and before.sheet.with_points(side, points) == after.sheet {
    leading_square(scored) == square
  }
}

// Says what a square's colors and tags show, for a screen reader.
pub fn describe(game: Board, square: Square) -> Text {
  var parts: List<Text> = ["Square {square}"]
  parts.push(holding_at(game, square)?.name else if game.is_open { "free" } else { "unclaimed" })
  if leading_square(game) == square { parts.push("holding now") }
  if field_goal_side(game, square) is some(side) {
    parts.push("a {game.details.teams.name_of(side)} field goal away")
  }

  for quarter in quarters_ended_on(game, square) {
    parts.push("{scoresheet.ordinal(quarter)} quarter's square")
  }

  parts.join(", ")
}

// The last digits that a square needs, as in "Packers 3, Bears 7".
pub fn digits_of(game: Board, square: Square) -> Text {
  draw = game.play?.draw else return ""
  digits = Score { away: draw.away[grid.row_of(square)], home: draw.home[grid.column_of(square)] }
  game.details.teams.with_score(digits)
}
