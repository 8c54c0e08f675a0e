// The spec functions for copying.stet's claims, and a lemma for their proof. None of this runs.
import server/backend { Tx }
import ../share/grid { Square }
import ./account { Contact }
import ./allowance { squares_held }
import ./copying { LeftOut }
import ./roles { Role }
import ./state { SquareKey, State }

pub spec fn is_source(db: State, game_id: Str, source_id: Str) -> Bool {
  source_id != game_id and db.games.row(source_id) is not none and db.has_claims(source_id)
}

// Nothing has changed but free squares of this game. Each went to an enabled customer who has that
// number in the other game.
pub spec fn only_adds_copies(
  before: State,
  after: State,
  tx: Tx,
  game_id: Str,
  source_id: Str,
) -> Bool {
  identical(after, State { ..before, squares: after.squares }) and every key: SquareKey {
    after.squares.row(key) == before.squares.row(key)
      or (key.0 == game_id
        and before.squares.row(key) is none
        and after.squares.row(key) == before.squares.row((source_id, key.1))
        and after.squares.row(key) is some(added)
        and added.owner_id != tx.user_id
        and tx.members.get(added.owner_id) is some(member)
        and not member.disabled
        and member.role < Role.staff.rank())
  }
}

// How many of the squares up to `last` were free, and now aren't.
pub spec fn filled_through(before: State, after: State, game_id: Str, last: Int) -> Int {
  square = Square.of(last) else return 0
  is_new = before.squares.row((game_id, square)) is none
    and after.squares.row((game_id, square)) is not none
  filled_through(before, after, game_id, last - 1) + if is_new { 1 } else { 0 }
}

// Whether it's someone's in the other game, and isn't theirs here.
pub spec fn is_missing(db: State, game_id: Str, source_id: Str, square: Square) -> Bool {
  db.squares.row((source_id, square)) is some(usual) and db.squares.row((game_id, square)) != usual
}

spec fn names(person: Contact, db: State, tx: Tx, id: Str) -> Bool {
  person.name == account.name_of(db, id) and tx.members.get(id)?.name == person.email
}

// Whether the square is still missing, was for that person, and was left out for that reason.
pub spec fn is_true(
  left: LeftOut,
  before: State,
  after: State,
  tx: Tx,
  game_id: Str,
  source_id: Str,
) -> Bool {
  is_missing(after, game_id, source_id, left.square)
    and before.squares.row((source_id, left.square)) is some(usual)
    and names(left.person, before, tx, usual.owner_id)
    and match left.reason {
      :taken_by(other) => before.squares.row((game_id, left.square)) is some(held)
        and names(other, before, tx, held.owner_id)
      :disabled => tx.members.get(usual.owner_id)?.disabled == true
      :now_staff => usual.owner_id == tx.user_id
        or (tx.members.get(usual.owner_id) is some(member) and member.role >= Role.staff.rank())

      // The allowance wasn't spent on a higher number.
      :allowance_reached => before.games.row(game_id) is some(game)
        and squares_held(after, game_id, usual.owner_id) >= game.details.allowance
        and every later: Square {
          if later > left.square and after.squares.row((game_id, later)) == usual {
            before.squares.row((game_id, later)) == usual
          }
        }
    }
}

// Filling a square leaves the count of those below it alone.
pub proof fn lower_squares_stay(
  start: State,
  before: State,
  after: State,
  game_id: Str,
  square: Square,
  last: Int,
) {
  require 0 <= last < square
  require after.squares.differs_only_at(before.squares, (game_id, square))
  claim filled_through(start, after, game_id, last) == filled_through(start, before, game_id, last)

  if last > 0 {
    lower_squares_stay(start, before, after, game_id, square, last - 1)
  }
}
