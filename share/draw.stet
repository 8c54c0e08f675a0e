// The digits along the grid's two edges.
import random
import ./grid
import ./grid { Line, Square }
import ./scoresheet { Score }

pub type Digit = Int where 0 <= it <= 9

// One team's digits, in the order of the columns or the rows.
pub type Edge = List<Digit> where it.size == 10 and has_each_digit_once(it)

pub const digits: List<Digit> = [0, 1, 2, 3, 4, 5, 6, 7, 8, 9]

pub fn has_each_digit_once(edge: [Digit]) -> Bool {
  digits.all(digit => edge.has(digit) and edge.find(digit) == edge.find_last(digit))
}

// The home team's digits run along the top, and the away team's down the side.
pub data Draw { home: Edge, away: Edge }

pub fn Draw.square_for(self, score: Score) -> Square {
  claim never panics  // So every score has a square.

  // It's the one square whose column and row have the score's last digits.
  claim every square: Square {
    (square == result)
      == (@home[(square - 1) % 10] == score.home % 10
        and @away[(square - 1) / 10] == score.away % 10)
  }

  grid.square_at(row: line_with(@away, score.away % 10), column: line_with(@home, score.home % 10))
}

fn line_with(edge: Edge, digit: Digit) -> Line {
  claim every line: Line { (line == result) == (edge[line] == digit) }

  edge.find(digit) else panic("an edge has every digit")
}

pub fn shuffled(seed: u64) -> Draw {
  claim never panics  // So each edge is known to pass the test on its type.

  var generator = random.new(seed)
  Draw { home: shuffled_edge(edit generator), away: shuffled_edge(edit generator) }
}

fn shuffled_edge(edit generator: random.Rng) -> Edge {
  var edge = digits
  generator.shuffle(edit edge)
  edge
}
