// Which mail each player is owed. game_mail.stet sends it.
import json { Json }
import server/jobs
import server/members { Members }
import server/saved_state { Tx }
import ../share/draw { Draw }
import ../share/grid
import ./letters { DrawnSquare, Letter, News }
import ./state { Mailing, MailingKey, Obstacle, State }

pub type Topic = digits

// A job says only where to look, and each try works out the mail afresh.
pub data Errand { user_id: Text, game_id: Text, topic: Topic }

pub Topic is Json
pub Errand is Json { is_saved = true }

pub fn Errand.key(self) -> MailingKey { (@user_id, @game_id) }

pub data Errands {}

pub Errands is jobs.Queue {
  name = "game mail"
  Value = Errand
}

fn queue(edit tx: Tx, key: MailingKey, topic: Topic) {
  (user_id, game_id) = key
  Errands {}.add(edit tx, "{user_id} {game_id}", Errand { user_id, game_id, topic })
}

// Call this as the grid is locked.
pub fn start(edit db: State, edit tx: Tx, game_id: Str) {
  for held in db.squares.all().under(game_id).values() {
    key: MailingKey = (held.owner_id, game_id)
    if db.mailings.has(key) { continue }
    db.mailings.insert(key, Mailing {})
    queue(edit tx, key, :digits)
  }
}

// Returns none if there's nothing to send now.
pub fn letter(db: State, errand: Errand) -> Letter? {
  mailing = try db.mailings.get(errand.key())
  game = try db.games.get(errand.game_id)
  news: News = match errand.topic {
    :digits if mailing.owes_digits => :digits(drawn_squares(db, errand.key(), try game.play?.draw))
    else => return none
  }

  Letter { game_id: errand.game_id, details: game.details, news }
}

fn drawn_squares(db: State, key: MailingKey, draw: Draw) -> List<DrawnSquare> {
  claims = db.squares.all().under(key.1).to_list()
  claims.filter(((_, held)) => held.owner_id == key.0).map((((_, square), _)) => DrawnSquare {
    square,
    away: draw.away[grid.row_of(square)],
    home: draw.home[grid.column_of(square)],
  })
}

pub fn finish(edit db: State, errand: Errand) {
  _ = db.mailings.update(errand.key(), mailing => { mailing.owes_digits = false })
}

// Returns none if they get mail.
pub fn obstacle(db: State, everyone: Members, user_id: Str) -> Obstacle? {
  if everyone.get(user_id)?.disabled != false { return :disabled }
  if db.mail_turned_off.has(user_id) { :turned_off } else { none }
}

// Call this just before someone is enabled or turns their mail on. Mail that fell due meanwhile may
// not have been tried yet, and they've missed that too.
pub fn drop_missed(edit db: State, tx: Tx, user_id: Str) {
  if obstacle(db, tx.members, user_id) is none { return }
  for key in db.mailings.all().under(user_id).keys() {
    _ = db.mailings.update(key, mailing => { mailing.owes_digits = false })
  }
}
