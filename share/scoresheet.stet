// The score, quarter by quarter.

pub type Quarter = Int where 1 <= it <= 4
pub type Points = Int where 0 <= it <= 999, "Enter a score from 0 to 999."
pub type Side = away | home

pub const quarters: List<Quarter> = [1, 2, 3, 4]

claim every quarter: Quarter { quarters.has(quarter) }

pub data Score { away: Points, home: Points }

pub fn Score.of_side(self, side: Side) -> Points {
  if side is :home { @home } else { @away }
}

pub fn Score.text(self) -> Text { "{@away}–{@home}" }

// Returns none if that would be more than a scoreboard holds.
pub fn Score.plus(self, side: Side, points: Points) -> Score? {
  match side {
    :away => Score { away: try Points.of(@away + points), home: @home }
    :home => Score { away: @away, home: try Points.of(@home + points) }
  }
}

pub table ordinal(quarter: Quarter) -> Str {
  1 => "1st"
  2 => "2nd"
  3 => "3rd"
  4 => "4th"
}

// `scores` has the total at the end of each quarter that's over, and then the total now, unless the
// game is over too.
pub data Scoresheet { scores: List<Score>, is_final: Bool }
  where 1 <= scores.size <= 4 and (scores.size == 4 or not is_final) and never_falls(scores)

pub fn never_falls(scores: [Score]) -> Bool {
  claim result == every i in 1..scores.size {
    scores[i - 1].away <= scores[i].away and scores[i - 1].home <= scores[i].home
  }

  for i in 1..scores.size {
    if scores[i].away < scores[i - 1].away or scores[i].home < scores[i - 1].home { return false }
  }

  true
}

pub fn Scoresheet.new() -> Scoresheet {
  Scoresheet { scores: [Score { away: 0, home: 0 }], is_final: false }
}

// The quarter that's being played, or the fourth once the game is over.
pub fn Scoresheet.quarter(self) -> Quarter { @scores.size }

pub fn Scoresheet.score(self) -> Score { @scores[@scores.size - 1] }

pub fn Scoresheet.quarters_ended(self) -> Int {
  if @is_final { 4 } else { @scores.size - 1 }
}

// Returns none until that quarter is over.
pub fn Scoresheet.score_after(self, quarter: Quarter) -> Score? {
  claim (result is not none) == (quarter < @scores.size or @is_final)
  claim if result is some(score) { score == @scores[quarter - 1] }

  if quarter <= @quarters_ended() { @scores[quarter - 1] } else { none }
}

// Adding points never changes how an earlier quarter ended.
pub fn Scoresheet.with_points(self, side: Side, points: Points) -> Scoresheet? {
  require not @is_final
  claim if result is some(sheet) {
    sheet.score().of_side(side) == @score().of_side(side) + points
      and every quarter: Quarter { sheet.score_after(quarter) == @score_after(quarter) }
  }

  var scores = copy @scores
  scores[scores.size - 1] = try @score().plus(side, points)
  Scoresheet { scores, is_final: false }
}

pub fn Scoresheet.with_quarter_ended(self) -> Scoresheet {
  require not @is_final
  claim result.score_after(@quarter()) == @score() and result.score() == @score()
  claim every quarter: Quarter {
    quarter == @quarter() or result.score_after(quarter) == @score_after(quarter)
  }

  if @scores.size == 4 { return Scoresheet { scores: @scores, is_final: true } }
  Scoresheet { scores: @scores + [@score()], is_final: false }
}

// For a quarter that was ended too soon, so any points that were entered since belong to it.
pub fn Scoresheet.with_quarter_reopened(self) -> Scoresheet {
  require @quarters_ended() > 0
  claim result.quarters_ended() == @quarters_ended() - 1 and result.score() == @score()

  var scores = copy @scores
  if not @is_final { _ = scores.remove(scores.size - 2) }
  Scoresheet { scores, is_final: false }
}
