// Whether a mail may go, and the record of what each player has been sent or has missed.
import server/members { Members }
import server/saved_state { Tx }
import ../share/scoresheet { Quarter }
import ./letters { Letter, News }
import ./mail_news { is_true, letter, was_promised }
import ./mailings { Errand }
import ./payouts { has_prize }
import ./state { Mailed, Obstacle, State }

// Returns none if they get mail.
pub fn obstacle(db: State, everyone: Members, user_id: Str) -> Obstacle? {
  if everyone.get(user_id)?.disabled != false { return :disabled }
  if db.mail_turned_off.has(user_id) { :turned_off } else { none }
}

// Call this just before the line that completes a mail, and drop the mail if it returns false. What
// it says is saved first, so that a crash can't leave someone with a prize that's never taken back.
pub fn release(edit db: State, tx: Tx, errand: Errand, written: Letter) -> Bool {
  claim if result { is_true(old db, errand.key(), written) }
  claim if result {
    tx.members.get(errand.user_id)?.disabled == false
      and db.mail_turned_off.row(errand.user_id) is none
      and db.mailings.row(errand.key()) is not none
  }

  claim if result and written.news is :wins(wins, _) {
    every prize: Quarter {
      if has_prize(wins, prize) or was_promised(old db, errand.key(), prize) {
        was_promised(db, errand.key(), prize)
      }
    }
  }

  if letter(db, errand) != written or obstacle(db, tx.members, errand.user_id) is not none {
    return false
  }

  if written.news is :wins(wins, _) {
    _ = db.mailings.update(errand.key(), mailing => { mailing.maybe_mailed.push(wins) })
  }

  true
}

// For a mail that was released, and that the relay then refused.
pub fn undo_release(edit db: State, errand: Errand) {
  if errand.topic is :wins {
    _ = db.mailings.update(errand.key(), mailing => { _ = mailing.maybe_mailed.pop() })
  }
}

// How a job ended.
pub type Fate = no_news | sent(news: News, at: Moment, is_confirmed: Bool) | dropped(Obstacle)

pub fn finish(edit db: State, edit _tx: Tx, errand: Errand, fate: Fate) {
  var mailing = db.mailings.get(errand.key()) else panic("a mailing is never removed")
  match fate {
    :sent(:wins(wins, _), at, is_confirmed) => {
      mailing.last_mailed = Mailed { wins, at, is_confirmed }
      mailing.maybe_mailed = []
    }
    _ if errand.topic is :digits => mailing.owes_digits = false

    // If their wins have changed meanwhile, the next mail gets a try of its own.
    :dropped(reason) if mailing.stage is :ready => mailing.stage = :dropped(reason)
    else => return
  }

  db.mailings.put(errand.key(), mailing)
}

// Call this just before someone is enabled or turns their mail on. Mail that fell due meanwhile may
// not have been tried yet, and they've missed that too.
pub fn drop_missed(edit db: State, tx: Tx, user_id: Str) {
  reason = obstacle(db, tx.members, user_id) else return
  for key in db.mailings.all().under(user_id).keys() {
    _ = db.mailings.update(key, mailing => {
      mailing.owes_digits = false
      is_still_to_come = mailing.stage is :waiting_until(time) and time > tx.now
      if not is_still_to_come { mailing.stage = :dropped(reason) }
    })
  }
}
