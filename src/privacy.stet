// Proves that whether someone has collected a prize makes no difference to what another customer is
// told, or to any mail, and that the records of undoings and of mail make none to any customer.
// Nothing calls this code. Each function asks, changes that secret, and asks again.
import server/backend { Now, User }
import ../share/scoresheet { Quarter }
import ./board
import ./games
import ./mail_news
import ./mailings { Errand }
import ./payouts
import ./prizes
import ./state { Handover, Mailing, MailingKey, State, Undoing }

// Adds a row, changes it or removes it.
pub type Secret =
  | handover(game_id: Text, quarter: Quarter, row: Handover?)
  | undoing(number: Int, row: Undoing?)
  | mailing(key: MailingKey, row: Mailing?)
  | mail_turned_off(user_id: Text, row: Moment?)

fn Secret.save(self, edit db: State) {
  match self {
    :handover(game_id, quarter, some(row)) => db.handovers.put((game_id, quarter), row)
    :handover(game_id, quarter, none) => db.handovers.remove((game_id, quarter))
    :undoing(number, some(row)) => db.undoings.put(number, row)
    :undoing(number, none) => db.undoings.remove(number)
    :mailing(key, some(row)) => db.mailings.put(key, row)
    :mailing(key, none) => db.mailings.remove(key)
    :mail_turned_off(user_id, some(row)) => db.mail_turned_off.put(user_id, row)
    :mail_turned_off(user_id, none) => db.mail_turned_off.remove(user_id)
  }
}

type Reply<T, E> = answered(T) | refused(E)

fn reply<T, E>(ask: fn() -> T fails E) -> Reply<T, E> {
  :answered(ask() catch refusal { return :refused(refusal) })
}

pub fn own_prizes_hide_it(edit db: State, user: User, secret: Secret) -> ProofOnly<Bool>
    fails nothing {
  claim result

  if secret is :handover(game_id, quarter, _)
      and payouts.win(db, game_id, quarter)?.winner_id == user.id {
    return proof_only(true)
  }

  before = reply(() => prizes.own(user, db))
  secret.save(edit db)
  after = reply(() => prizes.own(user, db))
  proof_only(identical(before, after))
}

pub fn board_hides_it(
  edit db: State,
  user: User,
  now: Now,
  id: Text,
  secret: Secret,
) -> ProofOnly<Bool> fails nothing {
  claim result

  before = reply(() => board.show(user, db, now, id))
  secret.save(edit db)
  after = reply(() => board.show(user, db, now, id))
  proof_only(identical(before, after))
}

pub fn log_hides_it(
  edit db: State,
  user: User,
  id: Text,
  page: Size?,
  secret: Secret,
) -> ProofOnly<Bool> fails nothing {
  claim result

  before = reply(() => board.log(user, db, id, page))
  secret.save(edit db)
  after = reply(() => board.log(user, db, id, page))
  proof_only(identical(before, after))
}

pub fn games_hide_it(
  edit db: State,
  user: User,
  now: Now,
  cursor: Text?,
  secret: Secret,
) -> ProofOnly<Bool> fails nothing {
  claim result

  before = reply(() => games.list(user, db, now, cursor))
  secret.save(edit db)
  after = reply(() => games.list(user, db, now, cursor))
  proof_only(identical(before, after))
}

pub fn mail_hides_it(edit db: State, errand: Errand, secret: Secret) -> ProofOnly<Bool>
    fails nothing {
  claim result

  if secret is :mailing(_, _) { return proof_only(true) }
  before = mail_news.letter(db, errand)
  secret.save(edit db)
  proof_only(identical(before, mail_news.letter(db, errand)))
}
