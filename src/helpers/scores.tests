// Entering a locked game's score, and reading it back.
import calls { Edit, Seen }
import server/scenarios { TestClient }
import ../../share/grid { Square }
import ../../share/scoresheet { QuarterScore, Score, Scoresheet, Side, by_quarter }
import ../board
import ../scoring { Gain, GameScore }
import ./grids { draw_of }

pub fn seen_score(viewer: TestClient, game_id: Str) -> Seen<GameScore> {
  sheet = viewer.send(Server.board.show(game_id)).play?.sheet else Scoresheet()
  Seen.of(GameScore { game_id, sheet })
}

pub fn score(staff: TestClient, id: Str, side: Side, points: Gain) {
  staff.send(Server.scoring.add_points(seen_score(staff, id), side, points))
}

pub fn finish_quarter(staff: TestClient, id: Str) {
  staff.send(Server.scoring.end_quarter(seen_score(staff, id)))
}

pub fn correct_call(
  viewer: TestClient,
  id: Str,
  scores: [Score],
) -> calls.ExportCall<List<QuarterScore>> {
  saved = seen_score(viewer, id).value.sheet.scores
  Server.scoring.correct(id, Edit.of(by_quarter(saved), by_quarter(scores)))
}

// Each pair is the away team's total and then the home team's.
pub fn correct_to(staff: TestClient, id: Str, totals: [(Int, Int)]) {
  scores = totals.map(((away, home)) => Score { away, home })
  _ = staff.send(correct_call(staff, id, scores))
}

pub fn totals(viewer: TestClient, id: Str) -> Text {
  seen_score(viewer, id).value.sheet.scores.map(it => "{it.away}-{it.home}").join(" ")
}

// Corrects each quarter that has begun to a score that picks that square, or else the last of them.
// Each quarter's totals have the next tens digit, so none falls.
pub fn land_on(staff: TestClient, id: Str, squares: [Square]) {
  drawn = draw_of(staff, id) else never
  begun = seen_score(staff, id).value.sheet.scores.size
  correct_to(staff, id, List.filled_by(begun, i => {
    square = squares[min(i, squares.size - 1)]
    (10 * i + drawn.away[(square - 1) / 10], 10 * i + drawn.home[(square - 1) % 10])
  }))
}

// The same, and then ends the quarter that's being played.
pub fn end_on(staff: TestClient, id: Str, squares: [Square]) {
  land_on(staff, id, squares)
  finish_quarter(staff, id)
}
