// Who wins each quarter, and which prizes go with it. Nothing here is saved, so correcting a score
// corrects the winners too.
import ../share/scoresheet { Quarter }
import ./state { Play, State }

pub type Outcome = undecided | won(owner_id: Text) | passed_on | unawarded

// A quarter is played for the prizes of the quarters from `first_prize` through its own.
pub data Payout { outcome: Outcome, first_prize: Quarter }

pub fn of_quarter(db: State, game_id: Str, quarter: Quarter) -> Payout {
  play = db.games.get(game_id)?.play else return payout([], quarter)
  payout(winning_owners(db, game_id, play), quarter)
}

pub data Win { game_id: Text, quarter: Quarter, winner_id: Text, first_prize: Quarter }

pub fn win(db: State, game_id: Str, quarter: Quarter) -> Win? {
  // A quarter is won by whoever owns the square that its closing score picks, and by nobody else.
  claim if db.games.row(game_id)?.play is some(play)
      and play.sheet.score_after(quarter) is some(score) {
    result?.winner_id == db.squares.row((game_id, play.draw.square_for(score)))?.owner_id
  } else {
    result is none
  }

  paid = of_quarter(db, game_id, quarter)
  :won(winner_id) = paid.outcome else return none
  Win { game_id, quarter, winner_id, first_prize: paid.first_prize }
}

// Whether whatever has been handed over for this quarter is just what the score says was won.
pub fn handover_stands(db: State, game_id: Str, quarter: Quarter) -> Bool {
  // A rule and the code both call this, so only this claim would notice a mistake in it.
  claim if result and db.handovers.row((game_id, quarter)) is some(given) {
    win(db, game_id, quarter)
      == Win { game_id, quarter, winner_id: given.winner_id, first_prize: given.first_prize }
  }

  handover = db.handovers.get((game_id, quarter)) else return true
  win(db, game_id, quarter) is some(won)
    and won.winner_id == handover.winner_id
    and won.first_prize == handover.first_prize
}

// For each quarter that's over, gives the owner of its winning square, or none if that's unclaimed.
fn winning_owners(db: State, game_id: Str, play: Play) -> List<Text?> {
  claim every quarter: Quarter {
    if play.sheet.score_after(quarter) is some(score) {
      quarter <= result.size
        and result[quarter - 1] == db.squares.row((game_id, play.draw.square_for(score)))?.owner_id
    } else {
      quarter > result.size
    }
  }

  ended = play.sheet.scores[..play.sheet.quarters_ended()]
  ended.map(score => db.squares.get((game_id, play.draw.square_for(score)))?.owner_id)
}

fn payout(owners: [Text?], quarter: Quarter) -> Payout {
  claim match result.outcome {
    :undecided => quarter > owners.size
    :won(owner_id) => quarter <= owners.size and owners[quarter - 1] == owner_id
    :passed_on => went_unclaimed(owners, quarter) and quarter < 4
    :unawarded => went_unclaimed(owners, quarter) and quarter == 4
  }

  // A prize is played for here just if every quarter from its own until this one went unclaimed.
  claim every prize in 1..=quarter {
    (prize >= result.first_prize)
      == every earlier in prize..quarter { earlier <= owners.size and owners[earlier - 1] is none }
  }

  outcome: Outcome = match owners.get(quarter - 1) {
    none => :undecided
    some(some(owner_id)) => :won(owner_id)
    some(none) => if quarter < 4 { :passed_on } else { :unawarded }
  }

  var first_prize = quarter
  while first_prize > 1 and went_unclaimed(owners, first_prize - 1) { first_prize -= 1 }
  Payout { outcome, first_prize }
}

fn went_unclaimed(owners: [Text?], quarter: Quarter) -> Bool {
  quarter <= owners.size and owners[quarter - 1] is none
}

// Whether this quarter is where that prize ends up, whether it's won or goes unawarded.
spec fn settles(owners: [Text?], quarter: Quarter, prize: Quarter) -> Bool {
  paid = payout(owners, quarter)
  paid.outcome is :won(_) | :unawarded and paid.first_prize <= prize <= quarter
}

// The shop never owes one prize to two people, and no prize gets lost along the way.
pub proof fn each_prize_is_settled_once(owners: [Text?], prize: Quarter) {
  claim every first: Quarter {
    every second: Quarter {
      if settles(owners, first, prize) and settles(owners, second, prize) { first == second }
    }
  }

  claim if owners.size == 4 {
    settles(owners, 1, prize)
      or settles(owners, 2, prize)
      or settles(owners, 3, prize)
      or settles(owners, 4, prize)
  }
}
