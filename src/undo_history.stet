// The prize desk's history of undone handovers, which is made from each saved `Undoing`.
import server/backend { User }
import server/members { Members }
import ../share/scoresheet { Quarter }
import ./access
import ./account { Contact }
import ./roles { Role }
import ./state { State, Undoing }

// A line of the history. Its three people are named as they are now.
pub data HistoryEntry { undone: HistoryFacts, winner: Contact, staff: Contact, manager: Contact }

pub fn HistoryEntry.new(db: State, everyone: Members, undone: HistoryFacts) -> HistoryEntry {
  HistoryEntry {
    undone,
    winner: Contact(db, everyone, undone.winner_id),
    staff: Contact(db, everyone, undone.staff_id),
    manager: Contact(db, everyone, undone.manager_id),
  }
}

// A saved Undoing, with its game and its prizes looked up.
pub data HistoryFacts {
  number: Int,
  game_id: Text,
  game: Text,
  kickoff: Moment,
  quarter: Quarter,
  prizes: List<Text>,
  winner_id: Text,
  staff_id: Text,
  handed_at: Moment,
  manager_id: Text,
  undone_at: Moment,
}

// The score has no part in this, so no correction can change what an entry says.
spec fn HistoryFacts.is_true_of(self, db: State, saved: Undoing) -> Bool {
  (@game_id, @quarter, @manager_id, @undone_at)
      == (saved.game_id, saved.quarter, saved.manager_id, saved.at)
    and (@winner_id, @staff_id, @handed_at)
      == (saved.handover.winner_id, saved.handover.staff_id, saved.handover.at)
    and db.games.row(@game_id) is some(game)
    and game.details.prizes.are_listed(@prizes, saved.handover.first_prize, @quarter)
}

pub fn facts(db: State, user: User) -> List<HistoryFacts> {
  claim succeeds == (user.role >= Role.staff.rank())

  // Each undoing is listed once, and the newest is first.
  spec saved = db.undoings.entries()
  claim if succeeds {
    result.size == saved.size
      and every i in 0..saved.size { result[i].is_true_of(db, saved[saved.size - 1 - i].1) }
  }

  access.undoings(db, user).map(((number, undoing)) => facts_of(db, number, undoing))
}

fn facts_of(db: State, number: Int, undoing: Undoing) -> HistoryFacts {
  claim result.is_true_of(db, undoing)

  Undoing { game_id, quarter, handover, manager_id, at } = undoing
  details = db.games.get(game_id)?.details else panic("a locked game is never deleted")
  HistoryFacts {
    number,
    game_id,
    game: details.teams.matchup(),
    kickoff: details.kickoff,
    quarter,
    prizes: details.prizes.of_quarters(handover.first_prize, quarter),
    winner_id: handover.winner_id,
    staff_id: handover.staff_id,
    handed_at: handover.at,
    manager_id,
    undone_at: at,
  }
}
