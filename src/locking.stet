// Locking a grid, which closes its claims and draws its digits in one transaction.
import calls { Seen }
import server/backend { After, Tx, User }
import ../share/draw
import ../share/grid { Square }
import ../share/scoresheet { Scoresheet }
import ./access
import ./games { Setup }
import ./roles { Role }
import ./state { Game, Play, State }

// A transaction can't ask for a random number, so this does that first. The seed is never saved or
// shown, and there are no digits until `save` has closed the claims.
export mutation lock(_user: User, seen: Seen<Setup>) -> After<Lock, ()> {
  // The seed is drawn by this very request, so nothing that's known beforehand can give it away.
  claim succeeds
    and any Random.bytes(size) returned bytes {
      size == 8 and result.value.seed == bytes.load_le64(0)
    }

  claim succeeds and result.value.seen.value == seen.value

  After(Lock { seen, seed: Random.bytes(8).load_le64(0) })
}

data Lock { seen: Seen<Setup>, seed: u64 }

Lock is backend.Change {
  fn save(self, _user: User, edit db: State, edit tx: Tx) {
    // A manager can lock any open grid that has a claim, if they've seen its details as they are.
    spec is_fair = (old tx).role >= Role.manager.rank()
      and (old db).games.row(@seen.value.id) == Game { details: @seen.value.details, play: none }
      and not @seen.value.is_locked
      and any square: Square { (old db).squares.row((@seen.value.id, square)) is not none }
    claim succeeds == is_fair
    claim if succeeds { db.games.row(@seen.value.id)?.details == @seen.value.details }
    claim db.games.differs_only_at((old db).games, @seen.value.id)

    // The digits come from that seed alone.
    claim if succeeds {
      db.games.row(@seen.value.id)?.play?.draw == draw.shuffled(@seed)
    }

    id = @seen.value.id
    game = access.game_to_run(db, tx.role, id)
    if game.is_locked() {
      fail calls.invalid("The grid is already locked, and its digits stand.")
    }

    @seen.check_unchanged(Setup(id, game))
    if db.squares.count_under(id) == 0 {
      fail calls.invalid("Nobody has claimed a square yet, so nobody could win.")
    }

    db.save_play(tx, id, Play { draw: draw.shuffled(@seed), sheet: Scoresheet() }, :locked)
  }
}
