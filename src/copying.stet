// Giving everyone the squares that they have in another game.
import calls
import server/backend { Tx, User }
import ../share/details { Details }
import ../share/grid { Square }
import ./access
import ./account { Contact }
import ./allowance {
  index_agrees, index_counts_everyone, index_counts_squares, is_kept, squares_held,
}
import ./copy_spec {
  filled_through, is_missing, is_source, is_true, lower_squares_stay, only_adds_copies,
}
import ./roles { Role }
import ./squares
import ./state { Game, SquareKey, State }

pub data Source { key id: Text, details: Details }

// The games that this one can copy from, with the latest kickoff first.
export query sources(user: User, db: State, game_id: Text) -> List<Source> {
  claim succeeds == (user.role >= Role.manager.rank())
  claim if succeeds {
    every source in result {
      is_source(db, game_id, source.id) and db.games.row(source.id)?.details == source.details
    }
  }

  claim if succeeds {
    every id: Text {
      if is_source(db, game_id, id) {
        any source in result { source.id == id }
      }
    }
  }

  claim if succeeds {
    every i in 1..result.size { result[i - 1].details.kickoff >= result[i].details.kickoff }
  }

  access.permit(user.role, :copy_squares)
  others = games_with_claims(db).filter(((id, _)) => id != game_id)
  latest_first(others.map(((id, game)) => Source { id, details: game.details }))
}

fn games_with_claims(db: State) -> List<(Text, Game)> {
  claim every found in result { db.games.row(found.0) == found.1 and db.has_claims(found.0) }
  claim every id: Text {
    if db.games.row(id) is not none and db.has_claims(id) {
      any found in result { found.0 == id }
    }
  }

  db.games.all().to_list().filter(((id, _)) => db.squares.count_under(id) > 0)
}

fn latest_first(found: [Source]) -> List<Source> {
  claim is_permutation(result, found)
  claim every i in 1..result.size { result[i - 1].details.kickoff >= result[i].details.kickoff }

  found.sorted_by(source => source.details.kickoff).reversed()
}

pub type Reason = taken_by(Contact) | disabled | now_staff | allowance_reached

pub data LeftOut { square: Square, person: Contact, reason: Reason }

// `left_out` is in the order of the squares' numbers.
pub data Report { added: Int, left_out: List<LeftOut> }

export mutation copy_squares(
  edit db: State,
  edit tx: Tx,
  game_id: Text,
  source_id: Text,
) -> Report {
  spec is_open = (old db).games.row(game_id) is some(saved) and saved.is_open((old tx).now)
  claim succeeds
    == (tx.role >= Role.manager.rank() and is_open and is_source(old db, game_id, source_id))
  claim only_adds_copies(old db, db, tx, game_id, source_id)

  // `State.rules` needs the allowance to be kept by the index's count too.
  claim if succeeds {
    is_kept(old db, db) and every id: Text { index_agrees(db, game_id, id) }
  }

  claim identical(tx, old tx)  // So it queues no mail.

  // The report is true, and has each square that's still missing, once.
  claim if succeeds { result.added == filled_through(old db, db, game_id, 100) }
  claim if succeeds {
    every left in result.left_out { is_true(left, old db, db, tx, game_id, source_id) }
  }

  claim if succeeds {
    every square: Square {
      if is_missing(db, game_id, source_id, square) {
        any left in result.left_out { left.square == square }
      }
    }
  }

  claim if succeeds {
    every i in 1..result.left_out.size { result.left_out[i - 1].square < result.left_out[i].square }
  }

  access.permit(tx.role, :copy_squares)
  game = squares.game_to_claim_in(db, game_id, tx.now)
  check_source(db, game_id, source_id)
  var added = 0, left_out = List<LeftOut>()
  for square in 1..=100 {
    invariant only_adds_copies(old db, db, tx, game_id, source_id)
    invariant every later: Square {
      if later >= square {
        db.squares.row((game_id, later)) == (old db).squares.row((game_id, later))
      }
    }

    invariant every done: Square {
      if db.squares.row((game_id, done)) is some(held)
          and (old db).squares.row((game_id, done)) is none {
        squares_held(db, game_id, held.owner_id) <= game.details.allowance
      }
    }

    invariant added == filled_through(old db, db, game_id, square - 1)
    invariant every left in left_out {
      left.square < square and is_true(left, old db, db, tx, game_id, source_id)
    }

    invariant every done: Square {
      if done < square and is_missing(db, game_id, source_id, done) {
        any left in left_out { left.square == done }
      }
    }

    invariant every i in 1..left_out.size { left_out[i - 1].square < left_out[i].square }

    owner_id = db.squares.get((source_id, square))?.owner_id else continue
    if db.squares.get((game_id, square))?.owner_id == owner_id { continue }
    proof index_counts_squares(db, game_id, owner_id)
    if why_not(db, tx, game_id, game, square, owner_id) is some(reason) {
      left_out.push(LeftOut { square, person: Contact(db, tx.members, owner_id), reason })
    } else {
      spec earlier = db
      squares.add_claim(edit db, game_id, square, owner_id, tx.now)
      proof lower_squares_stay(old db, earlier, db, game_id, square, square - 1)
      added += 1
    }
  }

  proof index_counts_everyone(db, game_id)
  Report { added, left_out }
}

fn check_source(db: State, game_id: Str, source_id: Str) {
  if source_id == game_id { fail calls.invalid("Choose another game to copy from.") }
  if not db.games.has(source_id) {
    fail calls.not_found("That game is gone, so nothing was copied.")
  }

  if db.squares.count_under(source_id) == 0 {
    fail calls.invalid("Nobody has a square in that game now, so nothing was copied.")
  }
}

// Returns none if they can be given this square, which they don't have yet.
fn why_not(db: State, tx: Tx, game_id: Str, game: Game, square: Square, owner_id: Str) -> Reason? {
  if db.squares.get((game_id, square)) is some(held) {
    return :taken_by(Contact(db, tx.members, held.owner_id))
  }

  if not access.may_claim_for(tx, owner_id) {
    return if account.lasting_account(tx.members, owner_id).disabled {
      :disabled
    } else {
      :now_staff
    }
  }

  held_count = db.squares.count_by(it => it.by_owner, (owner_id, game_id))
  if held_count >= game.details.allowance { :allowance_reached } else { none }
}
