// The code and `State.rules` both count a customer's squares with an index. This proves that the
// index agrees with the grid, so that a mistake in it can't let anyone over the allowance.
import ../share/grid { Square }
import ./state { Claim, SquareKey, State }

// How many of this game's hundred squares are theirs.
pub spec fn squares_held(db: State, game_id: Str, owner_id: Str) -> Int {
  held_through(db, game_id, owner_id, 100)
}

spec fn held_through(db: State, game_id: Str, owner_id: Str, last: Int) -> Int {
  square = Square.of(last) else return 0
  is_theirs = db.squares.row((game_id, square))?.owner_id == owner_id
  held_through(db, game_id, owner_id, last - 1) + if is_theirs { 1 } else { 0 }
}

// Whoever has gained a square has no more than that game's allowance.
pub spec fn is_kept(before: State, after: State) -> Bool {
  every key: SquareKey {
    if after.squares.row(key) is some(held) and before.squares.row(key) != held {
      after.games.row(key.0) is some(game)
        and squares_held(after, key.0, held.owner_id) <= game.details.allowance
    }
  }
}

pub proof fn index_counts_squares(db: State, game_id: Str, owner_id: Str) {
  claim db.squares.count_by(it => it.by_owner, (owner_id, game_id))
    == squares_held(db, game_id, owner_id)

  indexed = db.squares.count_by(it => it.by_owner, (owner_id, game_id))
  rows = db.squares.rows_with(it => it.by_owner, (owner_id, game_id))
  prove indexed == min(rows.size(), 1 << 50)
  rows_are_counted(db, game_id, owner_id, 100, rows)
}

pub spec fn index_agrees(db: State, game_id: Str, owner_id: Str) -> Bool {
  if db.squares.count_by(it => it.by_owner, (owner_id, game_id)) returns count {
    count == squares_held(db, game_id, owner_id)
  }
}

pub proof fn index_counts_everyone(db: State, game_id: Str) {
  claim every id: Text { index_agrees(db, game_id, id) }

  prove every id: Text { index_agrees(db, game_id, id) } by {
    if db.squares.count_by(it => it.by_owner, (id, game_id)) returns _ {
      index_counts_squares(db, game_id, id)
    }
  }
}

// By induction, taking one square at a time out of `rows`.
proof fn rows_are_counted(
  db: State,
  game_id: Str,
  owner_id: Str,
  last: Int,
  rows: SpecMap<SquareKey, Claim>,
) {
  require 0 <= last <= 100
  require every key: SquareKey {
    rows.has(key)
      == (key.0 == game_id and key.1 <= last and db.squares.row(key)?.owner_id == owner_id)
  }

  claim rows.size() == held_through(db, game_id, owner_id, last) and rows.size() <= last

  if last > 0 {
    rows_are_counted(db, game_id, owner_id, last - 1, rows.without((game_id, Square(last))))
  }
}

// Claiming a free square adds one to its owner's count, and nothing to anyone else's.
pub proof fn one_square_counts_once(
  before: State,
  after: State,
  game_id: Str,
  square: Square,
  owner_id: Str,
  last: Int,
) {
  require 0 <= last <= 100
  require after.squares.differs_only_at(before.squares, (game_id, square))
  require before.squares.row((game_id, square)) is none

  spec is_counted = square <= last and after.squares.row((game_id, square))?.owner_id == owner_id
  claim held_through(after, game_id, owner_id, last)
    == held_through(before, game_id, owner_id, last) + if is_counted { 1 } else { 0 }

  if last > 0 {
    one_square_counts_once(before, after, game_id, square, owner_id, last - 1)
  }
}
