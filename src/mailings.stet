// Which mail each player is owed. game_mail.stet sends it.
import json { Json }
import server/jobs
import server/members { Members }
import server/saved_state { Tx }
import ../share/draw { Draw }
import ../share/grid { Square }
import ../share/scoresheet { Quarter }
import ./letters { DrawnSquare, Letter, News }
import ./payouts { Win, has_prize }
import ./rules { waits_until }
import ./state { Mailed, Mailing, MailingKey, Obstacle, Stage, State }

// This lets staff put a slip right unseen.
const settling_time = 10m

pub type Topic = digits | wins

// A job says only where to look, and each try works out the mail afresh.
pub data Errand { user_id: Text, game_id: Text, topic: Topic }

pub Topic is Json
pub Errand is Json { is_saved = true }

pub fn Errand.key(self) -> MailingKey { (@user_id, @game_id) }

pub data Errands {}

pub Errands is jobs.Queue {
  name = "game mail"
  Value = Errand
}

fn queue(edit tx: Tx, key: MailingKey, topic: Topic) {
  (user_id, game_id) = key
  Errands {}.add(edit tx, "{user_id} {game_id}", Errand { user_id, game_id, topic })
}

// Call this as the grid is locked.
pub fn start(edit db: State, edit tx: Tx, game_id: Str) {
  claim every square: Square {
    if db.squares.row((game_id, square)) is some(claimed) {
      db.mailings.row((claimed.owner_id, game_id)) is not none
    }
  }

  for held in db.squares.all().under(game_id).values() {
    key: MailingKey = (held.owner_id, game_id)
    if db.mailings.has(key) { continue }
    db.mailings.insert(key, Mailing {})
    queue(edit tx, key, :digits)
  }
}

// Call this when a game's score has changed.
pub fn restart_waits(edit db: State, before: State, game_id: Str, now: Moment) {
  claim identical(db, State { ..old db, mailings: db.mailings })
  claim every quarter: Quarter {
    has_restarted(before, old db, db, game_id, quarter, now + 10m)
  }

  spec scored = db
  for quarter in 1..=4 {
    invariant every done: Quarter {
      if done < quarter { has_restarted(before, scored, db, game_id, done, now + 10m) }
    }

    (earlier, later) = (payouts.win(before, game_id, quarter), payouts.win(db, game_id, quarter))
    if earlier != later {
      start_wait(edit db, earlier, now + settling_time)
      start_wait(edit db, later, now + settling_time)
    }
  }
}

spec fn has_restarted(
  before: State,
  scored: State,
  db: State,
  game_id: Str,
  quarter: Quarter,
  end: Moment,
) -> Bool {
  (earlier, later) = (payouts.win(before, game_id, quarter), payouts.win(scored, game_id, quarter))
  earlier == later or (waits_until(db, earlier, end) and waits_until(db, later, end))
}

fn start_wait(edit db: State, win: Win?, end: Moment) {
  won = win else return
  _ = db.mailings.update((won.winner_id, won.game_id), mailing => {
    mailing.stage = :waiting_until(end)
  })
}

pub fn end_wait(edit db: State, edit tx: Tx, key: MailingKey) {
  _ = db.mailings.update(key, mailing => { mailing.stage = :ready })
  queue(edit tx, key, :wins)
}

// Whether the last mail that they got may have said that this prize is theirs.
spec fn was_promised(db: State, key: MailingKey, prize: Quarter) -> Bool {
  db.mailings.row(key) is some(mailing)
    and ((mailing.last_mailed is some(mailed) and has_prize(mailed.wins, prize))
      or any listed in mailing.maybe_mailed { has_prize(listed, prize) })
}

// Whether it has all their squares or wins and nobody else's, and takes back just what it should.
spec fn is_true(db: State, key: MailingKey, written: Letter) -> Bool {
  written.game_id == key.1
    and db.games.row(key.1) is some(game)
    and written.details == game.details
    and match written.news {
      :digits(squares) => game.play is some(play) and are_their_digits(db, key, play.draw, squares)
      :wins(wins, lost) => payouts.are_all_wins_of(db, wins, key.1, key.0)
        and every prize: Quarter {
          lost.has(prize) == (was_promised(db, key, prize) and not has_prize(wins, prize))
        }
    }
}

spec fn are_their_digits(db: State, key: MailingKey, draw: Draw, squares: [DrawnSquare]) -> Bool {
  are_right = every drawn in squares {
    db.squares.row((key.1, drawn.square))?.owner_id == key.0
      and drawn.away == draw.away[(drawn.square - 1) / 10]
      and drawn.home == draw.home[(drawn.square - 1) % 10]
  }

  are_right and every square: Square {
    if db.squares.row((key.1, square))?.owner_id == key.0 {
      any drawn in squares { drawn.square == square }
    }
  }
}

// Returns none if there's nothing to send now.
pub fn letter(db: State, errand: Errand) -> Letter? {
  claim if result is some(written) { is_true(db, errand.key(), written) }
  claim if result?.news is some(:wins(_, _)) { db.mailings.row(errand.key())?.stage == Stage.ready }

  // Once the wait is over, nobody is left believing in a prize that they no longer have.
  claim every prize: Quarter {
    if errand.topic is :wins
        and db.games.row(errand.game_id) is not none
        and db.mailings.row(errand.key())?.stage == Stage.ready
        and was_promised(db, errand.key(), prize)
        and not has_prize(payouts.wins_of(db, errand.game_id, errand.user_id), prize) {
      result?.news is some(:wins(_, lost)) and lost.has(prize)
    }
  }

  mailing = try db.mailings.get(errand.key())
  game = try db.games.get(errand.game_id)
  news: News = match errand.topic {
    :digits if mailing.owes_digits => :digits(drawn_squares(db, errand.key(), try game.play?.draw))
    :wins if mailing.stage is :ready => try news_of_wins(db, errand.key(), mailing)
    else => return none
  }

  Letter { game_id: errand.game_id, details: game.details, news }
}

fn drawn_squares(db: State, key: MailingKey, draw: Draw) -> List<DrawnSquare> {
  claim are_their_digits(db, key, draw, result)

  var squares = List<DrawnSquare>()
  for square in 1..=100 {
    if db.squares.get((key.1, square))?.owner_id == key.0 {
      (away, home) = (draw.away[grid.row_of(square)], draw.home[grid.column_of(square)])
      squares.push(DrawnSquare { square, away, home })
    }
  }

  squares
}

// Returns none if their wins are just what they were last mailed, whichever mail that was.
fn news_of_wins(db: State, key: MailingKey, mailing: Mailing) -> News? {
  wins = payouts.wins_of(db, key.1, key.0)
  mailed = mailing.maybe_mailed + [mailing.last_mailed?.wins else []]
  if mailed.all(listed => listed == wins) { return none }
  lost = scoresheet.quarters.filter(prize => {
    mailed.any(listed => has_prize(listed, prize)) and not has_prize(wins, prize)
  })

  :wins(wins, lost)
}

// Call this just before the line that completes a mail, and drop the mail if it returns false. What
// it says is saved first, so that a crash can't leave someone with a prize that's never taken back.
pub fn release(edit db: State, tx: Tx, errand: Errand, written: Letter) -> Bool {
  claim if result { is_true(old db, errand.key(), written) }
  claim if result {
    tx.members.get(errand.user_id)?.disabled == false
      and db.mail_turned_off.row(errand.user_id) is none
      and db.mailings.row(errand.key()) is not none
  }

  claim if result and written.news is :wins(wins, _) {
    every prize: Quarter {
      if has_prize(wins, prize) or was_promised(old db, errand.key(), prize) {
        was_promised(db, errand.key(), prize)
      }
    }
  }

  if letter(db, errand) != written or obstacle(db, tx.members, errand.user_id) is not none {
    return false
  }

  if written.news is :wins(wins, _) {
    _ = db.mailings.update(errand.key(), mailing => { mailing.maybe_mailed.push(wins) })
  }

  true
}

// For a mail that was released, and that the relay then refused.
pub fn undo_release(edit db: State, errand: Errand) {
  if errand.topic is :wins {
    _ = db.mailings.update(errand.key(), mailing => { _ = mailing.maybe_mailed.pop() })
  }
}

// How a job ended.
pub type Fate = no_news | sent(news: News, at: Moment, is_confirmed: Bool) | dropped(Obstacle)

pub fn finish(edit db: State, edit _tx: Tx, errand: Errand, fate: Fate) {
  var mailing = db.mailings.get(errand.key()) else panic("a mailing is never removed")
  match fate {
    :sent(:wins(wins, _), at, is_confirmed) => {
      mailing.last_mailed = Mailed { wins, at, is_confirmed }
      mailing.maybe_mailed = []
    }
    _ if errand.topic is :digits => mailing.owes_digits = false

    // If their wins have changed meanwhile, the next mail gets a try of its own.
    :dropped(reason) if mailing.stage is :ready => mailing.stage = :dropped(reason)
    else => return
  }

  db.mailings.put(errand.key(), mailing)
}

// Returns none if they get mail.
pub fn obstacle(db: State, everyone: Members, user_id: Str) -> Obstacle? {
  if everyone.get(user_id)?.disabled != false { return :disabled }
  if db.mail_turned_off.has(user_id) { :turned_off } else { none }
}

// Call this just before someone is enabled or turns their mail on. Mail that fell due meanwhile may
// not have been tried yet, and they've missed that too.
pub fn drop_missed(edit db: State, tx: Tx, user_id: Str) {
  reason = obstacle(db, tx.members, user_id) else return
  for key in db.mailings.all().under(user_id).keys() {
    _ = db.mailings.update(key, mailing => {
      mailing.owes_digits = false
      is_still_to_come = mailing.stage is :waiting_until(time) and time > tx.now
      if not is_still_to_come { mailing.stage = :dropped(reason) }
    })
  }
}

pub type MailStatus =
  | sent(at: Moment, is_confirmed: Bool)
  | waiting
  | wont_go(Obstacle)
  | older_game

// A mail that's still to come is judged by how things stand now.
pub fn status(db: State, everyone: Members, win: Win, has_settings: Bool) -> MailStatus {
  mailing = db.mailings.get((win.winner_id, win.game_id)) else return :older_game
  if mailing.last_mailed is some(mailed) and mailed.wins.has(win) {
    return :sent(mailed.at, mailed.is_confirmed)
  }

  if mailing.stage is :dropped(reason) { return :wont_go(reason) }
  if obstacle(db, everyone, win.winner_id) is some(reason) { return :wont_go(reason) }
  if has_settings { :waiting } else { :wont_go(:no_settings) }
}
