// Which mail each player is owed. game_mail.stet sends it.
import json { Json }
import server/jobs
import server/members { Members }
import server/saved_state { Tx }
import ../share/draw { Draw }
import ../share/grid
import ../share/scoresheet
import ./letters { DrawnSquare, Letter, News }
import ./payouts { Win, has_prize }
import ./state { Mailed, Mailing, MailingKey, Obstacle, State }

// This lets staff put a slip right unseen.
const settling_time = 10m

pub type Topic = digits | wins

// A job says only where to look, and each try works out the mail afresh.
pub data Errand { user_id: Text, game_id: Text, topic: Topic }

pub Topic is Json
pub Errand is Json { is_saved = true }

pub fn Errand.key(self) -> MailingKey { (@user_id, @game_id) }

pub data Errands {}

pub Errands is jobs.Queue {
  name = "game mail"
  Value = Errand
}

fn queue(edit tx: Tx, key: MailingKey, topic: Topic) {
  (user_id, game_id) = key
  Errands {}.add(edit tx, "{user_id} {game_id}", Errand { user_id, game_id, topic })
}

// Call this as the grid is locked.
pub fn start(edit db: State, edit tx: Tx, game_id: Str) {
  for held in db.squares.all().under(game_id).values() {
    key: MailingKey = (held.owner_id, game_id)
    if db.mailings.has(key) { continue }
    db.mailings.insert(key, Mailing {})
    queue(edit tx, key, :digits)
  }
}

// Call this when a game's score changes, with all its wins from before and after.
pub fn restart_waits(edit db: State, before: [Win], after: [Win], now: Moment) {
  changed = before.filter(won => not after.has(won)) + after.filter(won => not before.has(won))
  for won in changed {
    _ = db.mailings.update((won.winner_id, won.game_id), mailing => {
      mailing.stage = :waiting_until(now + settling_time)
    })
  }
}

pub fn end_wait(edit db: State, edit tx: Tx, key: MailingKey) {
  _ = db.mailings.update(key, mailing => { mailing.stage = :ready })
  queue(edit tx, key, :wins)
}

// Returns none if there's nothing to send now.
pub fn letter(db: State, errand: Errand) -> Letter? {
  mailing = try db.mailings.get(errand.key())
  game = try db.games.get(errand.game_id)
  news: News = match errand.topic {
    :digits if mailing.owes_digits => :digits(drawn_squares(db, errand.key(), try game.play?.draw))
    :wins if mailing.stage is :ready => try news_of_wins(db, errand.key(), mailing)
    else => return none
  }

  Letter { game_id: errand.game_id, details: game.details, news }
}

fn drawn_squares(db: State, key: MailingKey, draw: Draw) -> List<DrawnSquare> {
  claims = db.squares.all().under(key.1).to_list()
  claims.filter(((_, held)) => held.owner_id == key.0).map((((_, square), _)) => DrawnSquare {
    square,
    away: draw.away[grid.row_of(square)],
    home: draw.home[grid.column_of(square)],
  })
}

// Returns none if their wins are just what they were last mailed, whichever mail that was.
fn news_of_wins(db: State, key: MailingKey, mailing: Mailing) -> News? {
  wins = payouts.wins_of(db, key.1, key.0)
  mailed = mailing.maybe_mailed + [mailing.last_mailed?.wins else []]
  if mailed.all(listed => listed == wins) { return none }
  lost = scoresheet.quarters.filter(prize => {
    mailed.any(listed => has_prize(listed, prize)) and not has_prize(wins, prize)
  })

  :wins(wins, lost)
}

// Call this just before the line that completes a mail, and drop the mail if it returns false. What
// it says is saved first, so that a crash can't leave someone with a prize that's never taken back.
pub fn release(edit db: State, tx: Tx, errand: Errand, written: Letter) -> Bool {
  if letter(db, errand) != written or obstacle(db, tx.members, errand.user_id) is not none {
    return false
  }

  if written.news is :wins(wins, _) {
    _ = db.mailings.update(errand.key(), mailing => { mailing.maybe_mailed.push(wins) })
  }

  true
}

// For a mail that was released, and that the relay then refused.
pub fn undo_release(edit db: State, errand: Errand) {
  if errand.topic is :wins {
    _ = db.mailings.update(errand.key(), mailing => { _ = mailing.maybe_mailed.pop() })
  }
}

// How a job ended.
pub type Fate = no_news | sent(news: News, at: Moment, is_confirmed: Bool) | dropped(Obstacle)

pub fn finish(edit db: State, edit _tx: Tx, errand: Errand, fate: Fate) {
  var mailing = db.mailings.get(errand.key()) else panic("a mailing is never removed")
  match fate {
    :sent(:wins(wins, _), at, is_confirmed) => {
      mailing.last_mailed = Mailed { wins, at, is_confirmed }
      mailing.maybe_mailed = []
    }
    _ if errand.topic is :digits => mailing.owes_digits = false

    // If their wins have changed meanwhile, the next mail gets a try of its own.
    :dropped(reason) if mailing.stage is :ready => mailing.stage = :dropped(reason)
    else => return
  }

  db.mailings.put(errand.key(), mailing)
}

// Returns none if they get mail.
pub fn obstacle(db: State, everyone: Members, user_id: Str) -> Obstacle? {
  if everyone.get(user_id)?.disabled != false { return :disabled }
  if db.mail_turned_off.has(user_id) { :turned_off } else { none }
}

// Call this just before someone is enabled or turns their mail on. Mail that fell due meanwhile may
// not have been tried yet, and they've missed that too.
pub fn drop_missed(edit db: State, tx: Tx, user_id: Str) {
  reason = obstacle(db, tx.members, user_id) else return
  for key in db.mailings.all().under(user_id).keys() {
    _ = db.mailings.update(key, mailing => {
      mailing.owes_digits = false
      is_still_to_come = mailing.stage is :waiting_until(time) and time > tx.now
      if not is_still_to_come { mailing.stage = :dropped(reason) }
    })
  }
}

pub type MailStatus =
  | sent(at: Moment, is_confirmed: Bool)
  | waiting
  | wont_go(Obstacle)
  | older_game

// A mail that's still to come is judged by how things stand now.
pub fn status(db: State, everyone: Members, win: Win, has_settings: Bool) -> MailStatus {
  mailing = db.mailings.get((win.winner_id, win.game_id)) else return :older_game
  if mailing.last_mailed is some(mailed) and mailed.wins.has(win) {
    return :sent(mailed.at, mailed.is_confirmed)
  }

  if mailing.stage is :dropped(reason) { return :wont_go(reason) }
  if obstacle(db, everyone, win.winner_id) is some(reason) { return :wont_go(reason) }
  if has_settings { :waiting } else { :wont_go(:no_settings) }
}
