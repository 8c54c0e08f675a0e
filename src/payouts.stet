// Who wins each quarter, and which prizes go with it. Nothing here is saved, so correcting a score
// corrects the winners too.
import ../share/scoresheet { Quarter }
import ./state { Play, State }

pub type Outcome = undecided | won(owner_id: Text) | passed_on | unawarded

// A quarter is played for the prizes of the quarters from `first_prize` through its own.
pub data Payout { outcome: Outcome, first_prize: Quarter }

// The brief's rule for how a quarter turns out, in terms of the saved rows.
pub spec fn due_outcome(db: State, game_id: Str, quarter: Quarter) -> Outcome {
  play = db.games.row(game_id)?.play else return :undecided
  score = play.sheet.score_after(quarter) else return :undecided
  match db.squares.row((game_id, play.draw.square_for(score))) {
    some(held) => :won(held.owner_id)
    none => if quarter < 4 { :passed_on } else { :unawarded }
  }
}

// The brief's rule for passing prizes on: a quarter takes over the prizes of the unbroken run of
// unclaimed quarters just before it.
pub spec fn due_first_prize(db: State, game_id: Str, quarter: Quarter) -> Quarter {
  if quarter == 1 or due_outcome(db, game_id, quarter - 1) is not :passed_on { return quarter }
  if quarter == 2 or due_outcome(db, game_id, quarter - 2) is not :passed_on { return quarter - 1 }
  if quarter == 3 or due_outcome(db, game_id, quarter - 3) is not :passed_on { return quarter - 2 }
  1
}

pub fn of_quarter(db: State, game_id: Str, quarter: Quarter) -> Payout {
  claim result.outcome == due_outcome(db, game_id, quarter)
  claim result.first_prize == due_first_prize(db, game_id, quarter)

  play = db.games.get(game_id)?.play else return payout([], quarter)
  payout(winning_owners(db, game_id, play), quarter)
}

pub data Win { game_id: Text, quarter: Quarter, winner_id: Text, first_prize: Quarter }

// Whether the brief's rules give this person this quarter, with just these prizes.
pub spec fn Win.is_due(self, db: State) -> Bool {
  due_outcome(db, @game_id, @quarter) == :won(@winner_id)
    and @first_prize == due_first_prize(db, @game_id, @quarter)
}

pub fn win(db: State, game_id: Str, quarter: Quarter) -> Win? {
  // A quarter is won by whoever owns the square that its closing score picks, and by nobody else.
  claim if db.games.row(game_id)?.play is some(play)
      and play.sheet.score_after(quarter) is some(score) {
    result?.winner_id == db.squares.row((game_id, play.draw.square_for(score)))?.owner_id
  } else {
    result is none
  }

  // The winner gets that quarter's prize, and those that were passed on to it.
  claim if result is some(won) {
    won.game_id == game_id and won.quarter == quarter and won.is_due(db)
  }

  paid = of_quarter(db, game_id, quarter)
  :won(winner_id) = paid.outcome else return none
  Win { game_id, quarter, winner_id, first_prize: paid.first_prize }
}

pub fn wins_in(db: State, game_id: Str) -> List<Win> {
  claim every won in result { won.is_due(db) and won.game_id == game_id }
  claim every won: Win {
    if won.is_due(db) and won.game_id == game_id { result.has(won) }
  }

  scoresheet.quarters.filter_map(quarter => win(db, game_id, quarter))
}

// Every win in every game, with the game that was set up last first.
pub fn newest_wins(db: State) -> List<Win> {
  claim every won in result { won.is_due(db) }
  claim every won: Win {
    if won.is_due(db) { result.has(won) }
  }

  ids = db.games.all().reversed().keys()
  prove every won: Win {
    if won.is_due(db) { ids.has(won.game_id) }
  }

  ids.flat_map(id => wins_in(db, id))
}

pub spec fn are_all_wins_of(db: State, wins: [Win], game_id: Str, user_id: Str) -> Bool {
  every won: Win {
    wins.has(won) == (won.is_due(db) and won.game_id == game_id and won.winner_id == user_id)
  }
}

pub fn wins_of(db: State, game_id: Str, user_id: Str) -> List<Win> {
  claim are_all_wins_of(db, result, game_id, user_id)

  wins_in(db, game_id).filter(won => won.winner_id == user_id)
}

// A prize goes by its own quarter, since two may have the same name.
pub fn has_prize(wins: [Win], prize: Quarter) -> Bool {
  // The code and its claims both call this, so only this claim would notice a mistake in it.
  claim result == any won in wins { won.first_prize <= prize and prize <= won.quarter }

  wins.any(won => won.first_prize <= prize <= won.quarter)
}

// Whether whatever has been handed over for this quarter is just what the score says was won.
pub fn handover_stands(db: State, game_id: Str, quarter: Quarter) -> Bool {
  // A rule and the code both call this, so only this claim would notice a mistake in it.
  claim result
    == if db.handovers.row((game_id, quarter)) is some(given) {
      win(db, game_id, quarter)
        == Win { game_id, quarter, winner_id: given.winner_id, first_prize: given.first_prize }
    } else {
      true
    }

  handover = db.handovers.get((game_id, quarter)) else return true
  win(db, game_id, quarter) is some(won)
    and won.winner_id == handover.winner_id
    and won.first_prize == handover.first_prize
}

// Whether all that's been handed over in this game went to its winner. `State.is_valid` has this
// for every game, so a claim that supposes it leaves out no state that the server can be in.
pub spec fn handovers_are_due(db: State, game_id: Str) -> Bool {
  every quarter: Quarter {
    if db.handovers.row((game_id, quarter)) is some(given) {
      won = Win { game_id, quarter, winner_id: given.winner_id, first_prize: given.first_prize }
      won.is_due(db)
    }
  }
}

// For each quarter that's over, gives the owner of its winning square, or none if that's unclaimed.
fn winning_owners(db: State, game_id: Str, play: Play) -> List<Text?> {
  claim every quarter: Quarter {
    if play.sheet.score_after(quarter) is some(score) {
      quarter <= result.size
        and result[quarter - 1] == db.squares.row((game_id, play.draw.square_for(score)))?.owner_id
    } else {
      quarter > result.size
    }
  }

  ended = play.sheet.scores[..play.sheet.quarters_ended()]
  ended.map(score => db.squares.get((game_id, play.draw.square_for(score)))?.owner_id)
}

fn payout(owners: [Text?], quarter: Quarter) -> Payout {
  claim match result.outcome {
    :undecided => quarter > owners.size
    :won(owner_id) => quarter <= owners.size and owners[quarter - 1] == owner_id
    :passed_on => went_unclaimed(owners, quarter) and quarter < 4
    :unawarded => went_unclaimed(owners, quarter) and quarter == 4
  }

  // A prize is played for here just if every quarter from its own until this one went unclaimed.
  claim every prize in 1..=quarter {
    (prize >= result.first_prize)
      == every earlier in prize..quarter { earlier <= owners.size and owners[earlier - 1] is none }
  }

  outcome: Outcome = match owners.get(quarter - 1) {
    none => :undecided
    some(some(owner_id)) => :won(owner_id)
    some(none) => if quarter < 4 { :passed_on } else { :unawarded }
  }

  var first_prize = quarter
  while first_prize > 1 and went_unclaimed(owners, first_prize - 1) { first_prize -= 1 }
  Payout { outcome, first_prize }
}

fn went_unclaimed(owners: [Text?], quarter: Quarter) -> Bool {
  quarter <= owners.size and owners[quarter - 1] is none
}

// Whether this quarter is where that prize ends up, whether it's won or goes unawarded.
spec fn settles(owners: [Text?], quarter: Quarter, prize: Quarter) -> Bool {
  paid = payout(owners, quarter)
  paid.outcome is :won(_) | :unawarded and paid.first_prize <= prize <= quarter
}

// The shop never owes one prize to two people, and no prize gets lost along the way.
pub proof fn each_prize_is_settled_once(owners: [Text?], prize: Quarter) {
  claim every first: Quarter {
    every second: Quarter {
      if settles(owners, first, prize) and settles(owners, second, prize) { first == second }
    }
  }

  claim if owners.size == 4 {
    settles(owners, 1, prize)
      or settles(owners, 2, prize)
      or settles(owners, 3, prize)
      or settles(owners, 4, prize)
  }
}

// The same of a saved game, so that the prize desk never offers one prize in two wins.
pub proof fn no_prize_is_won_twice(db: State, game_id: Str, earlier: Quarter, later: Quarter) {
  require earlier < later
  claim if win(db, game_id, earlier) is not none and win(db, game_id, later) is some(won) {
    earlier < won.first_prize <= later
  }
}
