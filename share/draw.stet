// The digits along the grid's two edges.
import random

pub type Digit = Int where 0 <= it <= 9

// One team's digits, in the order of the columns or the rows.
pub type Edge = List<Digit> where it.size == 10 and has_each_digit_once(it)

pub const digits: List<Digit> = [0, 1, 2, 3, 4, 5, 6, 7, 8, 9]

pub fn has_each_digit_once(edge: [Digit]) -> Bool {
  digits.all(digit => edge.count(other => other == digit) == 1)
}

// The home team's digits run along the top, and the away team's down the side.
pub data Draw { home: Edge, away: Edge }

pub fn shuffled(seed: u64) -> Draw {
  var generator = random.new(seed)
  Draw { home: shuffled_edge(edit generator), away: shuffled_edge(edit generator) }
}

fn shuffled_edge(edit generator: random.Rng) -> Edge {
  var edge = digits
  generator.shuffle(edit edge)
  edge
}
