// One game's board, as everyone who is signed in sees it.
import server/backend { Now, User }
import ../share/details { Details }
import ../share/grid { Square }
import ../share/scoresheet { Quarter, Scoresheet }
import ./account
import ./lookup
import ./payouts { Outcome }
import ./state { Event, Game, LogEntry, Play, State }

pub data Holding { key square: Square, owner_id: Text, name: Text }

// `prizes` includes any that were passed on to it. `winner` is a name, or "" if there's none.
pub data QuarterResult { key quarter: Quarter, outcome: Outcome, winner: Text, prizes: List<Text> }

pub data Board {
  key id: Text,
  details: Details,
  is_open: Bool,
  claims: List<Holding>,
  play: Play?,
  quarters: List<QuarterResult>,
}

export query show(_user: User, db: State, now: Now, id: Text) -> Board {
  claim succeeds == (db.games.row(id) is not none)
  claim if succeeds {
    db.games.row(id) is some(saved)
      and result.details == saved.details
      and result.is_open == saved.is_open(now)
      and result.play == saved.play
  }

  // The board has every claim in this game, under its owner, and no others.
  claim if succeeds {
    every held in result.claims {
      db.squares.row((id, held.square))?.owner_id == held.owner_id
        and held.name == account.name_of(db, held.owner_id)
    }
  }

  claim if succeeds {
    every square: Square {
      if db.squares.row((id, square)) is not none {
        any held in result.claims { held.square == square }
      }
    }
  }

  // Each quarter shows how it turned out, and names just the prizes that it's played for.
  claim if succeeds {
    result.quarters.size == 4 and every quarter: Quarter {
      shown = result.quarters[quarter - 1]
      first_prize = payouts.due_first_prize(db, id, quarter)
      shown.quarter == quarter
        and shown.outcome == payouts.due_outcome(db, id, quarter)
        and (if shown.outcome is :won(owner_id) { shown.winner == account.name_of(db, owner_id) })
        and result.details.prizes.are_listed(shown.prizes, first_prize, quarter)
    }
  }

  game = lookup.game(db, id)
  quarters = scoresheet.quarters.map(quarter => quarter_result(db, id, game, quarter))
  Board {
    id,
    details: game.details,
    is_open: game.is_open(now),
    claims: holdings(db, id),
    play: game.play,
    quarters,
  }
}

fn quarter_result(db: State, id: Str, game: Game, quarter: Quarter) -> QuarterResult {
  payout = payouts.of_quarter(db, id, quarter)
  QuarterResult {
    quarter,
    outcome: payout.outcome,
    winner: if payout.outcome is :won(owner_id) { account.name_of(db, owner_id) } else { "" },
    prizes: game.details.prizes.of_quarters(payout.first_prize, quarter),
  }
}

fn holdings(db: State, game_id: Str) -> List<Holding> {
  lookup.claims(db, game_id).map(((key, held)) => Holding {
    square: key.1,
    owner_id: held.owner_id,
    name: account.name_of(db, held.owner_id),
  })
}

// `staff` is a name, or none if the grid locked itself.
pub data Logged {
  key number: Size,
  event: Event,
  sheet: Scoresheet,
  staff_id: Text,
  staff: Text?,
  at: Moment,
}

spec fn Logged.is_true_of(self, db: State, game_id: Str) -> Bool {
  db.log.row((game_id, @number))
      == LogEntry { event: @event, sheet: @sheet, staff_id: @staff_id, at: @at }
    and if @event is :locked_itself {
      @staff is none
    } else {
      @staff == account.name_of(db, @staff_id)
    }
}

// Gives a page of the entries whose numbers are below `before`, or else of all of them, newest
// first.
export query log(_user: User, db: State, game_id: Text, before: Size?) -> List<Logged> {
  claim succeeds and every line in result { line.is_true_of(db, game_id) }

  // No entry is out of reach, since the next page can start where this one ends.
  spec end = before else db.log.count_under(game_id)
  claim succeeds and every number in max(0, end - 500)..end {
    if db.log.row((game_id, number)) is not none {
      any line in result { line.number == number }
    }
  }

  log_page(db, game_id, before).map(((number, entry)) => Logged {
    number,
    event: entry.event,
    sheet: entry.sheet,
    staff_id: entry.staff_id,
    staff: if entry.event is :locked_itself { none } else { account.name_of(db, entry.staff_id) },
    at: entry.at,
  })
}

// A game usually has a few dozen entries, which fit on one page.
const entries_per_page = 500

fn log_page(db: State, game_id: Str, before: Size?) -> List<(Size, LogEntry)> {
  end = before else db.log.count_under(game_id)
  numbers = List.filled_by(min(end, entries_per_page), i => Size(end - 1 - i))
  prove every number in end - numbers.size..end {
    numbers[end - 1 - number] == number and numbers.has(Size(number))
  }

  numbers.filter_map(number => db.log.get((game_id, number)).map(entry => (number, entry)))
}
