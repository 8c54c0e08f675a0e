// The prizes that have been won, and handing them over at the counter.
import calls { Seen }
import server/backend { Tx, User }
import ./access
import ./account
import ./lookup
import ./mail_settings
import ./mail_status { MailStatus }
import ./payouts { Win }
import ./roles { Role }
import ./state { database, Handover, State, Undoing }
import ./undo_history { HistoryEntry }

pub data Receipt { staff: Text, at: Moment }

pub data WonPrize { win: Win, game: Text, kickoff: Moment, prizes: List<Text>, receipt: Receipt? }

// Whether the score says that this was won, and it names that win's prizes and says truly whether
// they've been collected.
spec fn WonPrize.is_true_of(self, db: State) -> Bool {
  @win.is_due(db)
    and db.games.row(@win.game_id) is some(game)
    and game.details.prizes.are_listed(@prizes, @win.first_prize, @win.quarter)
    and @receipt?.at == db.handovers.row((@win.game_id, @win.quarter))?.at
}

export query own(user: User, db: State) -> List<WonPrize> {
  claim succeeds
    and every prize in result { prize.win.winner_id == user.id and prize.is_true_of(db) }
  claim succeeds and every won: Win {
    if won.is_due(db) and won.winner_id == user.id {
      any prize in result { prize.win == won }
    }
  }

  access.own_wins(db, user).map(win => describe(db, win))
}

// Names can be alike, so staff get the addresses of the winner and of whoever handed it over.
// `is_playing` says whether the user has a square in that game.
pub data DeskEntry {
  prize: WonPrize,
  winner: Text,
  email: Text,
  phone: Text?,
  staff_email: Text?,
  is_playing: Bool,
  mail: MailStatus,
}

export query desk(user: User) -> List<DeskEntry> {
  claim if succeeds {
    any desk_prizes() returned prizes { result.map(entry => entry.prize) == prizes }
  }

  (db, has_settings) = (database.state(), mail_settings.for_games() is not none)
  desk_prizes(db, user).map(prize => DeskEntry {
    prize,
    winner: account.name_of(db, prize.win.winner_id),
    email: account.email_of(prize.win.winner_id),
    phone: access.phone(db, user, prize.win.winner_id),
    staff_email: db.handovers.get((prize.win.game_id, prize.win.quarter))
      .map(it => account.email_of(it.staff_id)),
    is_playing: access.is_playing(db, user, prize.win.game_id),
    mail: mail_status.of_win(db, database.members(), prize.win, has_settings),
  })
}

fn desk_prizes(db: State, user: User) -> List<WonPrize> {
  claim succeeds == (user.role >= Role.staff.rank())
  claim if succeeds {
    every prize in result { prize.is_true_of(db) }
  }

  claim if succeeds {
    every won: Win {
      if won.is_due(db) {
        any prize in result { prize.win == won }
      }
    }
  }

  access.all_wins(db, user).map(win => describe(db, win))
}

fn describe(db: State, win: Win) -> WonPrize {
  proved require win.is_due(db)
  claim succeeds and result.win == win and result.is_true_of(db)

  details = lookup.game(db, win.game_id).details
  handover = db.handovers.get((win.game_id, win.quarter))
  WonPrize {
    win,
    game: details.teams.matchup(),
    kickoff: details.kickoff,
    prizes: details.prizes.of_quarters(win.first_prize, win.quarter),
    receipt: handover.map(it => Receipt { staff: account.name_of(db, it.staff_id), at: it.at }),
  }
}

export mutation hand_over(edit db: State, edit tx: Tx, seen: Seen<Win>) {
  spec place = (seen.value.game_id, seen.value.quarter)
  claim succeeds
    == ((old tx).role >= Role.staff.rank()
      and not (old db).holds_square((old tx).user_id, seen.value.game_id)
      and seen.value.is_due(old db)
      and (old db).handovers.row(place) is none)
  claim if succeeds { db.handovers.row(place)?.winner_id == seen.value.winner_id }
  claim db.handovers.differs_only_at((old db).handovers, place)

  access.permit_working(db, tx, :hand_over_prizes, seen.value.game_id)
  key = (seen.value.game_id, seen.value.quarter)
  if db.handovers.get(key) is some(earlier) {
    fail calls.invalid("{account.name_of(db, earlier.staff_id)} has already handed that over.")
  }

  message = "The score has been changed, so check who has won what before you hand it over."
  win = payouts.win(db, key.0, key.1) else fail calls.invalid(message)
  seen.check_unchanged(win, message)
  db.handovers.insert(key, Handover {
    winner_id: win.winner_id,
    first_prize: win.first_prize,
    staff_id: tx.user_id,
    at: tx.now,
  })
}

// `at` says which handover is meant, so that an old screen can't undo a newer one.
export mutation undo_handover(edit db: State, edit tx: Tx, win: Win, at: Moment) {
  spec place = (win.game_id, win.quarter)
  spec given = (old db).handovers.row(place)
  claim succeeds
    == ((old tx).role >= Role.manager.rank()
      and not (old db).holds_square((old tx).user_id, win.game_id)
      and (given is none or given?.at == at))
  claim if succeeds { db.handovers.row(place) is none }
  claim db.handovers.differs_only_at((old db).handovers, place)

  access.permit_working(db, tx, :undo_handovers, win.game_id)
  key = (win.game_id, win.quarter)
  handover = db.handovers.get(key) else return
  if handover.at != at {
    fail calls.invalid("That has been handed over again since you looked.")
  }

  db.handovers.remove(key)
  undoing = Undoing { game_id: key.0, quarter: key.1, handover, manager_id: tx.user_id, at: tx.now }
  db.undoings.insert(db.undoings.size(), undoing)
}

export query undoings(user: User) -> List<HistoryEntry> {
  claim if succeeds {
    any undo_history.facts() returned listed { result.map(entry => entry.undone) == listed }
  }

  db = database.state()
  undo_history.facts(db, user).map(undone => HistoryEntry(db, database.members(), undone))
}
