// Proves that whether someone has collected a prize makes no difference to what another customer is
// told. Nothing calls this code. Each function asks, changes that handover, and asks again.
import server/backend { User }
import ../share/scoresheet { Quarter }
import ./board
import ./games
import ./payouts
import ./prizes
import ./state { Handover, State }

// Records a handover, changes it or undoes it.
pub data Secret { game_id: Text, quarter: Quarter, handover: Handover? }

fn Secret.save(self, edit db: State) {
  match @handover {
    some(handover) => db.handovers.put((@game_id, @quarter), handover)
    none => db.handovers.remove((@game_id, @quarter))
  }
}

type Reply<T, E> = answered(T) | refused(E)

fn reply<T, E>(ask: fn() -> T fails E) -> Reply<T, E> {
  :answered(ask() catch refusal { return :refused(refusal) })
}

pub fn own_prizes_hide_it(edit db: State, user: User, secret: Secret) -> ProofOnly<Bool>
    fails nothing {
  claim result

  if payouts.win(db, secret.game_id, secret.quarter)?.winner_id == user.id {
    return proof_only(true)
  }

  before = reply(() => prizes.own(user, db))
  secret.save(edit db)
  after = reply(() => prizes.own(user, db))
  proof_only(identical(before, after))
}

pub fn board_hides_it(edit db: State, user: User, id: Text, secret: Secret) -> ProofOnly<Bool>
    fails nothing {
  claim result

  before = reply(() => board.show(user, db, id))
  secret.save(edit db)
  after = reply(() => board.show(user, db, id))
  proof_only(identical(before, after))
}

pub fn log_hides_it(
  edit db: State,
  user: User,
  id: Text,
  page: Size?,
  secret: Secret,
) -> ProofOnly<Bool> fails nothing {
  claim result

  before = reply(() => board.log(user, db, id, page))
  secret.save(edit db)
  after = reply(() => board.log(user, db, id, page))
  proof_only(identical(before, after))
}

pub fn games_hide_it(edit db: State, user: User, cursor: Text?, secret: Secret) -> ProofOnly<Bool>
    fails nothing {
  claim result

  before = reply(() => games.list(user, db, cursor))
  secret.save(edit db)
  after = reply(() => games.list(user, db, cursor))
  proof_only(identical(before, after))
}
