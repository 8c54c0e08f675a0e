// Claiming squares and giving them back.
import calls
import server/backend { Tx }
import ../share/grid { Square }
import ./access
import ./account
import ./state { Claim, State }

export mutation claim_own(edit db: State, edit tx: Tx, game_id: Text, square: Square) {
  access.permit(tx.role, :play)
  add_claim(edit db, game_id, square, tx.user_id)
}

// For a customer who is at the counter or on the phone, even one who has only been invited.
export mutation claim_for(
  edit db: State,
  edit tx: Tx,
  game_id: Text,
  square: Square,
  customer_id: Text,
) {
  access.permit_claiming_for(tx, customer_id)
  add_claim(edit db, game_id, square, customer_id)
}

// `owner_id` is whose square the caller saw. If it has changed hands since, it isn't freed.
export mutation free(edit db: State, edit tx: Tx, game_id: Text, square: Square, owner_id: Text) {
  access.permit_acting_for(tx, owner_id)
  _ = access.game_to_claim_in(db, game_id)
  held = db.squares.get((game_id, square)) else return
  if held.owner_id != owner_id {
    fail calls.invalid("Square {square} now belongs to {account.name_of(db, held.owner_id)}.")
  }

  db.squares.remove((game_id, square))
}

fn add_claim(edit db: State, game_id: Str, square: Square, owner_id: Str) {
  // The rules would all hold if every claim were refused, so this says that a fair one goes
  // through.
  spec is_fair = (old db).games.row(game_id) is some(open)
    and open.play is none
    and (old db).squares.row((game_id, square)) is none
    and (old db).squares.count_by(it => it.holder, (owner_id, game_id)) < open.details.allowance
  claim if is_fair { succeeds }
  claim if succeeds { db.squares.row((game_id, square))?.owner_id == owner_id }

  game = access.game_to_claim_in(db, game_id)
  if db.squares.get((game_id, square)) is some(held) {
    if held.owner_id == owner_id { return }
    fail calls.invalid("{account.name_of(db, held.owner_id)} got to square {square} first.")
  }

  allowance = game.details.allowance
  if db.squares.count_by(it => it.holder, (owner_id, game_id)) >= allowance {
    limit = allowance.with_noun("square", "squares")
    fail calls.invalid("The allowance is {limit} each. Give one back to pick another.")
  }

  db.squares.insert((game_id, square), Claim { owner_id })
}
