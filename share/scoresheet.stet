// The score, quarter by quarter.

pub type Quarter = Int where 1 <= it <= 4
pub type Points = Int where 0 <= it <= 999, "Enter a score from 0 to 999."
pub type Side = away | home

pub const quarters: List<Quarter> = [1, 2, 3, 4]

claim every quarter: Quarter { quarters.has(quarter) }

pub data Score { away: Points, home: Points }

pub fn Score.of_side(self, side: Side) -> Points {
  if side is :home { @home } else { @away }
}

pub fn Score.text(self) -> Text { "{@away}–{@home}" }

// Returns none if that would be more than a scoreboard holds.
pub fn Score.plus(self, side: Side, points: Points) -> Score? {
  match side {
    :away => Score { away: try Points.of(@away + points), home: @home }
    :home => Score { away: @away, home: try Points.of(@home + points) }
  }
}

// A form merges two people's changes to a list only if its rows have a key.
pub data QuarterScore { key quarter: Quarter, score: Score }

pub fn by_quarter(scores: [Score]) -> List<QuarterScore> {
  require scores.size <= 4
  claim result.size == scores.size
    and every i in 0..scores.size { result[i].quarter == i + 1 and result[i].score == scores[i] }

  List.filled_by(scores.size, i => QuarterScore { quarter: i + 1, score: scores[i] })
}

pub table ordinal(quarter: Quarter) -> Str {
  1 => "1st"
  2 => "2nd"
  3 => "3rd"
  4 => "4th"
}

// `scores` has the total at the end of each quarter that's over, and then the total now, unless the
// game is over too.
pub data Scoresheet { scores: List<Score>, is_final: Bool }
  where 1 <= scores.size <= 4 and (scores.size == 4 or not is_final) and never_falls(scores)

pub fn never_falls(scores: [Score]) -> Bool {
  claim result == every i in 1..scores.size {
    scores[i - 1].away <= scores[i].away and scores[i - 1].home <= scores[i].home
  }

  for i in 1..scores.size {
    if scores[i].away < scores[i - 1].away or scores[i].home < scores[i - 1].home { return false }
  }

  true
}

pub fn Scoresheet.new() -> Scoresheet {
  claim result.quarters_ended() == 0 and result.score() == Score { away: 0, home: 0 }

  Scoresheet { scores: [Score { away: 0, home: 0 }], is_final: false }
}

// The quarter that's being played, or the fourth once the game is over.
pub fn Scoresheet.quarter(self) -> Quarter { @scores.size }

pub fn Scoresheet.score(self) -> Score {
  claim result == @scores.last()

  @scores[@scores.size - 1]
}

pub fn Scoresheet.quarters_ended(self) -> Int {
  claim every quarter: Quarter { (quarter <= result) == (quarter < @scores.size or @is_final) }

  if @is_final { 4 } else { @scores.size - 1 }
}

// Returns none until that quarter is over.
pub fn Scoresheet.score_after(self, quarter: Quarter) -> Score? {
  claim (result is not none) == (quarter < @scores.size or @is_final)
  claim if result is some(score) { score == @scores[quarter - 1] }

  if quarter <= @quarters_ended() { @scores[quarter - 1] } else { none }
}

// Returns none if that would be more than a scoreboard holds.
pub fn Scoresheet.with_points(self, side: Side, points: Points) -> Scoresheet? {
  require not @is_final
  spec away = @score().away + if side is :away { points } else { 0 }
  spec home = @score().home + if side is :home { points } else { 0 }
  claim (result is none) == (away > 999 or home > 999)

  // That team gains those points, and the other team gains nothing.
  claim if result is some(sheet) { sheet.score().away == away and sheet.score().home == home }

  // No quarter ends, and none that has ended changes.
  claim if result is some(sheet) {
    every quarter: Quarter { sheet.score_after(quarter) == @score_after(quarter) }
  }

  var scores = copy @scores
  scores[scores.size - 1] = try @score().plus(side, points)
  Scoresheet { scores, is_final: false }
}

pub fn Scoresheet.with_quarter_ended(self) -> Scoresheet {
  require not @is_final
  claim result.score_after(@quarter()) == @score() and result.score() == @score()
  claim every quarter: Quarter {
    quarter == @quarter() or result.score_after(quarter) == @score_after(quarter)
  }

  if @scores.size == 4 { return Scoresheet { scores: @scores, is_final: true } }
  Scoresheet { scores: @scores + [@score()], is_final: false }
}

// For a quarter that was ended too soon, so any points that were entered since belong to it.
pub fn Scoresheet.with_quarter_reopened(self) -> Scoresheet {
  require @quarters_ended() > 0
  claim result.quarters_ended() == @quarters_ended() - 1 and result.score() == @score()

  // The quarters before it end as they did, so they keep their winners.
  claim every quarter: Quarter {
    if quarter < @quarters_ended() { result.score_after(quarter) == @score_after(quarter) }
  }

  var scores = copy @scores
  if not @is_final { _ = scores.remove(scores.size - 2) }
  Scoresheet { scores, is_final: false }
}

// Ending a quarter by mistake does no harm that reopening it doesn't undo.
pub proof fn reopening_undoes_an_end(sheet: Scoresheet) {
  require not sheet.is_final
  claim sheet.with_quarter_ended().with_quarter_reopened() == sheet
}

// This would notice if the test on the type were loosened.
pub proof fn no_total_falls(sheet: Scoresheet, earlier: Quarter, later: Quarter) {
  require earlier < later <= sheet.scores.size
  claim sheet.scores[earlier - 1].away <= sheet.scores[later - 1].away
  claim sheet.scores[earlier - 1].home <= sheet.scores[later - 1].home
}
