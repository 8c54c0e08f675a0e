// Giving everyone the squares that they have in another game.
import calls
import server/backend { Tx, User }
import server/members { Member }
import ../share/details { Details }
import ../share/grid { Square }
import ./access
import ./account
import ./prizes { Party }
import ./squares
import ./state { Game, State }

pub data Source { key id: Text, details: Details }

// The games that this one can copy from, with the latest kickoff first.
export query sources(user: User, db: State, game_id: Text) -> List<Source> {
  access.permit(user.role, :copy_squares)
  others = access.games_with_claims(db).filter(((id, _)) => id != game_id)
  found = others.map(((id, game)) => Source { id, details: game.details })
  found.sorted_by(source => source.details.kickoff).reversed()
}

pub type Reason = taken_by(Party) | disabled | now_staff | allowance_reached

pub data LeftOut { square: Square, person: Party, reason: Reason }

// `left_out` is in the order of the squares' numbers.
pub data Report { added: Int, left_out: List<LeftOut> }

export mutation copy_squares(
  edit db: State,
  edit tx: Tx,
  game_id: Text,
  source_id: Text,
) -> Report {
  access.permit(tx.role, :copy_squares)
  game = access.game_to_claim_in(db, game_id, tx.now)
  check_source(db, game_id, source_id)
  var report = Report { added: 0, left_out: [] }
  for square in 1..=100 {
    owner_id = db.squares.get((source_id, square))?.owner_id else continue
    if db.squares.get((game_id, square))?.owner_id == owner_id { continue }
    if why_not(db, tx, game_id, game, square, owner_id) is some(reason) {
      report.left_out.push(LeftOut { square, person: party(db, tx, owner_id), reason })
    } else {
      squares.add_claim(edit db, game_id, square, owner_id, tx.now)
      report.added += 1
    }
  }

  report
}

fn check_source(db: State, game_id: Str, source_id: Str) {
  if source_id == game_id { fail calls.invalid("Choose another game to copy from.") }
  if not db.games.has(source_id) {
    fail calls.not_found("That game is gone, so nothing was copied.")
  }

  if db.squares.count_under(source_id) == 0 {
    fail calls.invalid("Nobody has a square in that game now, so nothing was copied.")
  }
}

// Returns none if they can be given this square, which they don't have yet.
fn why_not(db: State, tx: Tx, game_id: Str, game: Game, square: Square, owner_id: Str) -> Reason? {
  if db.squares.get((game_id, square)) is some(held) {
    return :taken_by(party(db, tx, held.owner_id))
  }

  if not access.may_claim_for(tx, owner_id) {
    return if holder(tx, owner_id).disabled { :disabled } else { :now_staff }
  }

  held_count = db.squares.count_by(it => it.holder, (owner_id, game_id))
  if held_count >= game.details.allowance { :allowance_reached } else { none }
}

fn party(db: State, tx: Tx, id: Str) -> Party {
  Party { name: account.name_of(db, id), email: holder(tx, id).name }
}

fn holder(tx: Tx, id: Str) -> Member {
  tx.members.get(id) else panic("an account that holds a square is never removed")
}
