// Locking a grid, which closes its claims and draws its digits in one transaction.
import calls { Seen }
import server/backend { After, Tx, User }
import server/jobs
import ../share/draw
import ../share/grid { Square }
import ../share/scoresheet { Scoresheet }
import ./access
import ./games { Setup }
import ./mailings
import ./roles { Role }
import ./state { database, Event, Game, Play, State }

// The seed is never saved or shown, and there are no digits until `save` has closed the claims.
export mutation lock(_user: User, seen: Seen<Setup>) -> After<Lock, ()> {
  // The seed is drawn by this very request, so nothing that's known beforehand can give it away.
  claim succeeds
    and any Random.bytes(size) returned bytes {
      size == 8 and result.value.seed == bytes.load_le64(0)
    }

  claim succeeds and result.value.seen.value == seen.value

  After(Lock { seen, seed: Random.bytes(8).load_le64(0) })
}

data Lock { seen: Seen<Setup>, seed: u64 }

Lock is backend.Change {
  fn save(self, _user: User, edit db: State, edit tx: Tx) {
    // A manager can lock any open grid that has a claim, if they've seen its details as they are.
    spec is_fair = (old tx).role >= Role.manager.rank()
      and (old db).games.row(@seen.value.id) is some(saved)
      and saved.details == @seen.value.details
      and saved.play is none
      and not @seen.value.is_locked
      and any square: Square { (old db).squares.row((@seen.value.id, square)) is not none }
    claim succeeds == is_fair
    claim if succeeds { db.games.row(@seen.value.id)?.details == @seen.value.details }
    claim db.games.differs_only_at((old db).games, @seen.value.id)

    // The digits come from that seed alone.
    claim if succeeds {
      db.games.row(@seen.value.id)?.play?.draw == draw.shuffled(@seed)
    }

    id = @seen.value.id
    game = access.game_to_run(db, tx.role, id)
    if game.is_locked() {
      fail calls.invalid("The grid is already locked, and its digits stand.")
    }

    @seen.check_unchanged(Setup(id, game))
    if db.squares.count_under(id) == 0 {
      fail calls.invalid("Nobody has claimed a square yet, so nobody could win.")
    }

    draw_and_queue_mail(edit db, edit tx, id, @seed, :locked)
  }
}

fn draw_and_queue_mail(edit db: State, edit tx: Tx, id: Str, seed: u64, event: Event) {
  db.save_play(tx, id, Play { draw: draw.shuffled(seed), sheet: Scoresheet() }, event)
  mailings.start(edit db, edit tx, id)
}

// Runs until the server stops, and begins with any grid whose time came while it was down.
pub fn close_grids_on_time() {
  jobs.when_due(database, db => db.games.times(it => it.closes), close)
}

fn close(edit db: State, edit tx: Tx, id: Str) {
  spec has_claim = any square: Square { (old db).squares.row((id, square)) is not none }
  claim db.games.row(id) is some(closed)
    and closed.is_locked() == has_claim
    and (has_claim or closed.closed_empty)

  // As in a lock by hand, the digits come from a seed that's drawn there and then.
  claim if has_claim {
    any Random.bytes(size) returned bytes {
      size == 8 and db.games.row(id)?.play?.draw == draw.shuffled(bytes.load_le64(0))
    }
  }

  game = db.games.get(id) else panic("a game that's due is there")
  is_due = not game.is_locked() and game.details.closing_time is some(time) and time <= tx.now
  if not is_due or tx.user_id != "" {
    panic("only the clock closes a grid, and only when it's due")
  }

  if db.squares.count_under(id) == 0 {
    db.games.put(id, Game { ..game, closed_empty: true })
    return
  }

  draw_and_queue_mail(edit db, edit tx, id, Random.bytes(8).load_le64(0), :locked_itself)
}
