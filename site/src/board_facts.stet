// What the screens work out from a board.
import locale
import ../../share/grid { Square }
import ../../src/board { Board, Holding }

pub fn holding_at(game: Board, square: Square) -> Holding? {
  claim match result {
    some(held) => held.square == square and game.claims.has(held)
    none => every other in game.claims { other.square != square }
  }

  game.claims.first_where(held => held.square == square)
}

pub fn squares_of(game: Board, owner_id: Str) -> List<Square> {
  game.claims.filter(held => held.owner_id == owner_id).map(held => held.square)
}

// Returns none if the grid is full.
pub fn random_free_square(game: Board) -> Square? {
  var free = List<Square>()
  for square in 1..=100 {
    if holding_at(game, square) is none { free.push(square) }
  }

  free.get(Random.below(free.size))
}

// For a grid that has closed, but has no digits.
pub fn why_closed(game: Board) -> Text {
  if game.claims.is_empty() {
    "Nobody had claimed a square by the closing time, so no digits were drawn."
  } else {
    "The closing time has come, and the digits are about to be drawn."
  }
}

pub data Player { key id: Text, name: Text, square_count: Int }

// Everyone who has a square, by name.
pub fn players(game: Board) -> List<Player> {
  var by_id = Map<Text, Player>()
  for held in game.claims {
    newcomer = Player { id: held.owner_id, name: held.name, square_count: 0 }
    by_id.get_or_insert(held.owner_id, newcomer).square_count += 1
  }

  var everyone = by_id.values()
  locale.sort_by(edit everyone, player => player.name)
  everyone
}

// What a square shows on a phone, where a name doesn't fit.
pub fn initials(name: Str) -> Text {
  var letters = ""
  for word in name.split(' ') {
    for letter in word.chars {
      if letter is '&' | '(' | '-' { continue }
      if letters.char_count() < 2 { letters.push_char(letter) }
      break
    }
  }

  letters
}

expect initials("Ortiz & Sons Plumbing") == "OS" and initials(" Éamon") == "É"
