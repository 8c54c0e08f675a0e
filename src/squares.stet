// Claiming squares and giving them back.
import calls
import server/backend { Tx }
import ../share/grid { Square }
import ./access
import ./account
import ./allowance { index_counts_squares, is_kept, one_square_counts_once, squares_held }
import ./lookup
import ./roles { Role }
import ./state { Claim, Game, State }

// The rules would all hold if every claim were refused, so this says which go through. Asking again
// for one's own square is harmless.
spec fn may_claim(db: State, game_id: Str, square: Square, owner_id: Str, now: Moment) -> Bool {
  db.games.row(game_id) is some(game)
    and game.is_open(now)
    and match db.squares.row((game_id, square)) {
      some(held) => held.owner_id == owner_id
      none => squares_held(db, game_id, owner_id) < game.details.allowance
    }
}

export mutation claim_own(edit db: State, edit tx: Tx, game_id: Text, square: Square) {
  claim succeeds
    == (tx.role < Role.staff.rank() and may_claim(old db, game_id, square, tx.user_id, tx.now))
  claim if succeeds { db.squares.row((game_id, square))?.owner_id == tx.user_id }

  access.permit(tx.role, :play)
  add_claim(edit db, game_id, square, tx.user_id, tx.now)
}

// For a customer who is at the counter or on the phone, even one who has only been invited.
export mutation claim_for(
  edit db: State,
  edit tx: Tx,
  game_id: Text,
  square: Square,
  customer_id: Text,
) {
  spec is_customer = (old tx).members.get(customer_id) is some(member)
    and not member.disabled
    and member.role < Role.staff.rank()
  spec is_staff = (old tx).role >= Role.staff.rank() and (old tx).user_id != customer_id
  claim succeeds
    == (is_staff and is_customer and may_claim(old db, game_id, square, customer_id, tx.now))
  claim if succeeds { db.squares.row((game_id, square))?.owner_id == customer_id }

  access.permit_claiming_for(tx, customer_id)
  add_claim(edit db, game_id, square, customer_id, tx.now)
}

// `owner_id` is whose square the caller saw. If it has changed hands since, it isn't freed.
export mutation free(edit db: State, edit tx: Tx, game_id: Text, square: Square, owner_id: Text) {
  spec is_open = (old db).games.row(game_id) is some(game) and game.is_open((old tx).now)
  spec is_as_seen = ((old db).squares.row((game_id, square))?.owner_id else owner_id) == owner_id
  claim succeeds
    == ((tx.user_id == owner_id or tx.role >= Role.staff.rank()) and is_open and is_as_seen)
  claim if succeeds { db.squares.row((game_id, square)) is none }
  claim db.squares.differs_only_at((old db).squares, (game_id, square))

  access.permit_acting_for(tx, owner_id)
  _ = game_to_claim_in(db, game_id, tx.now)
  held = db.squares.get((game_id, square)) else return
  if held.owner_id != owner_id {
    fail calls.invalid("Square {square} now belongs to {account.name_of(db, held.owner_id)}.")
  }

  db.squares.remove((game_id, square))
}

pub fn add_claim(edit db: State, game_id: Str, square: Square, owner_id: Str, now: Moment) {
  claim succeeds == may_claim(old db, game_id, square, owner_id, now)
  claim if succeeds { db.squares.row((game_id, square))?.owner_id == owner_id }
  claim db.squares.differs_only_at((old db).squares, (game_id, square))
  claim is_kept(old db, db)
  claim every id: Text {
    is_gain = succeeds and id == owner_id and (old db).squares.row((game_id, square)) is none
    squares_held(db, game_id, id) == squares_held(old db, game_id, id) + if is_gain { 1 } else { 0 }
  }

  proof index_counts_squares(db, game_id, owner_id)
  game = game_to_claim_in(db, game_id, now)
  if db.squares.get((game_id, square)) is some(held) {
    if held.owner_id == owner_id { return }
    fail calls.invalid("{account.name_of(db, held.owner_id)} got to square {square} first.")
  }

  allowance = game.details.allowance
  held_count = db.squares.count_by(it => it.by_owner, (owner_id, game_id))
  if held_count >= allowance {
    limit = allowance.with_noun("square", "squares")
    advice = if held_count == allowance { " Give one back to pick another." } else { "" }
    fail calls.invalid("The allowance is {limit} each.{advice}")
  }

  db.squares.insert((game_id, square), Claim { owner_id })
  prove every id: Text {
    squares_held(db, game_id, id)
      == squares_held(old db, game_id, id) + if id == owner_id { 1 } else { 0 }
  } by {
    one_square_counts_once(old db, db, game_id, square, id, 100)
  }
}

pub fn game_to_claim_in(db: State, id: Str, now: Moment) -> Game {
  found = lookup.game(db, id)
  if found.is_locked() {
    fail calls.invalid("Claims have closed, since the grid is locked.")
  }

  if not found.is_open(now) {
    fail calls.invalid("Claims have closed, since the closing time has come.")
  }

  found
}
