// Entering the score by hand. Each step is checked against the sheet that the person saw, so a play
// that two people enter at once counts once.
import calls { Edit, Seen }
import server/backend { Tx, User }
import ../share/scoresheet { Quarter, QuarterScore, Scoresheet, Side, by_quarter }
import ./access
import ./account
import ./mailings
import ./payouts
import ./roles { Role }
import ./state { database, Event, Play, State }

pub data GameScore { game_id: Text, sheet: Scoresheet }

pub type Gain = Int where 1 <= it <= 8, "One play scores from 1 to 8 points."

spec fn saved_sheet(db: State, game_id: Str) -> Scoresheet? { db.games.row(game_id)?.play?.sheet }

// Whether the caller is staff with no square in the game, and saw its score as it is now.
spec fn may_score(db: State, tx: Tx, seen: GameScore) -> Bool {
  tx.role >= Role.staff.rank()
    and not db.holds_square(tx.user_id, seen.game_id)
    and saved_sheet(db, seen.game_id) == seen.sheet
}

export mutation add_points(
  edit db: State,
  edit tx: Tx,
  seen: Seen<GameScore>,
  side: Side,
  points: Gain,
) {
  spec game_id = seen.value.game_id
  spec was = seen.value.sheet
  spec is_fair = may_score(old db, old tx, seen.value)
    and not was.is_final
    and was.score().of_side(side) + points <= 999
  claim if payouts.handovers_are_due(old db, game_id) { succeeds == is_fair }
  claim if succeeds {
    is_fair and saved_sheet(db, game_id) == was.with_points(side, points)
  }

  claim db.games.differs_only_at((old db).games, game_id)

  sheet = sheet_as_seen(db, tx, seen)
  check_in_play(sheet)
  raised = sheet.with_points(side, points) else fail calls.invalid("A score can't go over 999.")
  save(edit db, tx, seen.value.game_id, raised, :scored(side, points))
}

export mutation end_quarter(edit db: State, edit tx: Tx, seen: Seen<GameScore>) {
  spec game_id = seen.value.game_id
  spec was = seen.value.sheet
  spec is_fair = may_score(old db, old tx, seen.value) and not was.is_final
  claim if payouts.handovers_are_due(old db, game_id) { succeeds == is_fair }
  claim if succeeds {
    is_fair and saved_sheet(db, game_id) == was.with_quarter_ended()
  }

  claim db.games.differs_only_at((old db).games, game_id)

  sheet = sheet_as_seen(db, tx, seen)
  check_in_play(sheet)
  save(edit db, tx, seen.value.game_id, sheet.with_quarter_ended(), :quarter_ended)
}

export mutation reopen_quarter(edit db: State, edit tx: Tx, seen: Seen<GameScore>) {
  spec game_id = seen.value.game_id
  spec was = seen.value.sheet
  spec is_fair = may_score(old db, old tx, seen.value)
    and was.quarters_ended() > 0
    and (old db).handovers.row((game_id, was.quarters_ended())) is none
  claim if payouts.handovers_are_due(old db, game_id) { succeeds == is_fair }
  claim if succeeds {
    is_fair and saved_sheet(db, game_id) == was.with_quarter_reopened()
  }

  claim db.games.differs_only_at((old db).games, game_id)

  sheet = sheet_as_seen(db, tx, seen)
  if sheet.quarters_ended() == 0 { fail calls.invalid("No quarter has ended yet.") }
  save(edit db, tx, seen.value.game_id, sheet.with_quarter_reopened(), :quarter_reopened)
}

// Replaces the score of every quarter that has begun.
export mutation correct(
  edit db: State,
  edit tx: Tx,
  game_id: Text,
  change: Edit<List<QuarterScore>>,
) -> List<QuarterScore> {
  // Staff who aren't playing can give any totals that don't fall, at least if they leave each
  // quarter as it was up to the last one whose prize has been handed over.
  claim if tx.role >= Role.staff.rank()
      and not (old db).holds_square(tx.user_id, game_id)
      and payouts.handovers_are_due(old db, game_id)
      and saved_sheet(old db, game_id) is some(was)
      and change.over(by_quarter(was.scores)) returns typed
      and typed.size == was.scores.size
      and (every i in 0..typed.size { typed[i].quarter == i + 1 })
      and scoresheet.never_falls(typed.map(row => row.score))
      and every quarter: Quarter {
        (old db).handovers.row((game_id, quarter)) is none
          or every i in 0..min(quarter, typed.size) { typed[i].score == was.scores[i] }
      } {
    succeeds
  }

  // Nothing is saved but what was typed over the score as it stands.
  claim if succeeds {
    saved_sheet(old db, game_id) is some(was)
      and change.over(by_quarter(was.scores)) returns typed
      and result == typed
  }

  claim if succeeds {
    saved_sheet(db, game_id)?.scores == result.map(row => row.score)
  }

  claim db.games.differs_only_at((old db).games, game_id)

  sheet = access.play_to_score(db, tx, game_id).sheet
  rows = change.over(by_quarter(sheet.scores))
  scores = rows.map(row => row.score)
  if scores.size != sheet.scores.size or rows != by_quarter(scores) {
    fail calls.invalid("Give one score for each quarter that has begun.")
  }

  if not scoresheet.never_falls(scores) {
    fail calls.invalid(
      "These are running totals, so a team's can't fall from one quarter to the next."
    )
  }

  if scores != sheet.scores {
    save(edit db, tx, game_id, Scoresheet { scores, is_final: sheet.is_final }, :corrected)
  }

  rows
}

pub data Scorer { key id: Text, email: Text }

// Anyone can take any name, so staff get the address of each person in the log.
export query scorers(user: User, game_id: Text) -> List<Scorer> {
  access.permit(user.role, :see_people)
  scorer_ids(database.state(), game_id).keys().map(id => Scorer { id, email: account.email_of(id) })
}

fn scorer_ids(db: State, game_id: Str) -> Set<Text> {
  Set.of(db.log.all().under(game_id).map(row => row.value().staff_id).filter(id => id != ""))
}

fn sheet_as_seen(db: State, tx: Tx, seen: Seen<GameScore>) -> Scoresheet {
  game_id = seen.value.game_id
  sheet = access.play_to_score(db, tx, game_id).sheet
  message = "The score has changed since you saw it. Check it, and press again if you need to."
  seen.check_unchanged(GameScore { game_id, sheet }, message)
  sheet
}

fn check_in_play(sheet: Scoresheet) {
  if sheet.is_final {
    fail calls.invalid("The game is over. You can still correct its score.")
  }
}

fn save(edit db: State, tx: Tx, game_id: Str, sheet: Scoresheet, event: Event) {
  play = access.play_to_score(db, tx, game_id)
  before = copy db
  db.save_play(tx, game_id, Play { ..play, sheet }, event)
  mailings.restart_waits(edit db, before, game_id, tx.now)

  // Failing undoes the save.
  moved =
    scoresheet.quarters.first_where(quarter => not payouts.handover_stands(db, game_id, quarter))
  if moved is some(quarter) {
    winner = account.name_of(db, db.handovers.get((game_id, quarter))?.winner_id else "")
    fail calls.invalid(
      "The {scoresheet.ordinal(quarter)} quarter's prize has been handed to {winner}, and this would change that win. A manager has to undo the handover at the prize desk first."
    )
  }
}
