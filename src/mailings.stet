// When each player's mail falls due: their digits at the lock, and their wins after a wait. It's
// then queued for game_mail.stet.
import json { Json }
import server/jobs
import server/saved_state { Tx }
import ../share/grid { Square }
import ../share/scoresheet { Quarter }
import ./payouts { Win }
import ./rules { waits_until }
import ./state { Mailing, MailingKey, State }

// This lets staff put a slip right unseen.
const settling_time = 10m

pub type Topic = digits | wins

// A job says only where to look, and each try works out the mail afresh.
pub data Errand { user_id: Text, game_id: Text, topic: Topic }

pub Topic is Json
pub Errand is Json { is_saved = true }

pub fn Errand.key(self) -> MailingKey { (@user_id, @game_id) }

pub data Errands {}

pub Errands is jobs.Queue {
  name = "game mail"
  Value = Errand
}

fn queue(edit tx: Tx, key: MailingKey, topic: Topic) {
  (user_id, game_id) = key
  Errands {}.add(edit tx, "{user_id} {game_id}", Errand { user_id, game_id, topic })
}

// Call this as the grid is locked.
pub fn start(edit db: State, edit tx: Tx, game_id: Str) {
  claim every square: Square {
    if db.squares.row((game_id, square)) is some(claimed) {
      db.mailings.row((claimed.owner_id, game_id)) is not none
    }
  }

  for held in db.squares.all().under(game_id).values() {
    key: MailingKey = (held.owner_id, game_id)
    if db.mailings.has(key) { continue }
    db.mailings.insert(key, Mailing {})
    queue(edit tx, key, :digits)
  }
}

// Call this when a game's score has changed.
pub fn restart_waits(edit db: State, before: State, game_id: Str, now: Moment) {
  claim identical(db, State { ..old db, mailings: db.mailings })
  claim every quarter: Quarter {
    has_restarted(before, old db, db, game_id, quarter, now + 10m)
  }

  spec scored = db
  for quarter in 1..=4 {
    invariant every done: Quarter {
      if done < quarter { has_restarted(before, scored, db, game_id, done, now + 10m) }
    }

    (earlier, later) = (payouts.win(before, game_id, quarter), payouts.win(db, game_id, quarter))
    if earlier != later {
      start_wait(edit db, earlier, now + settling_time)
      start_wait(edit db, later, now + settling_time)
    }
  }
}

spec fn has_restarted(
  before: State,
  scored: State,
  db: State,
  game_id: Str,
  quarter: Quarter,
  end: Moment,
) -> Bool {
  (earlier, later) = (payouts.win(before, game_id, quarter), payouts.win(scored, game_id, quarter))
  earlier == later or (waits_until(db, earlier, end) and waits_until(db, later, end))
}

fn start_wait(edit db: State, win: Win?, end: Moment) {
  won = win else return
  _ = db.mailings.update((won.winner_id, won.game_id), mailing => {
    mailing.stage = :waiting_until(end)
  })
}

pub fn end_wait(edit db: State, edit tx: Tx, key: MailingKey) {
  _ = db.mailings.update(key, mailing => { mailing.stage = :ready })
  queue(edit tx, key, :wins)
}
