// What the server saves, and the rules that it follows. Rows are held in memory, and each change is
// synced to a log on disk before the reply is sent.
import server/members
import server/private_rows { Private }
import server/saved_state
import server/store
import ../share/details { Details }
import ../share/draw { Draw }
import ../share/grid { Square }
import ../share/scoresheet { Points, Quarter, Scoresheet, Side }
import ./allowance
import ./payouts { Win }
import ./roles { Role }
import ./rules

// A form shows the message that follows each `where`.
pub type UserName = Text
  where not it.is_blank() and it.char_count() <= 100, "Enter a name of up to 100 characters."

pub type Phone = Text
  where not it.is_blank() and it.char_count() <= 30, "Enter a number of up to 30 characters."

// What a game has only once its grid is locked.
pub data Play { draw: Draw, sheet: Scoresheet }

// `closed_empty` says that its closing time came with no claims, so there was nothing to lock.
pub data Game { details: Details, play: Play? = none, closed_empty: Bool = false }

pub fn Game.is_locked(self) -> Bool { @play is not none }
pub fn Game.is_finished(self) -> Bool { @play?.sheet.is_final == true }

pub fn Game.is_open(self, now: Moment) -> Bool {
  // The code and its claims both call this, so only this claim would notice if it closed too soon.
  claim result
    == (@play is none and not @closed_empty and match @details.closing_time {
      some(time) => now < time
      none => true
    })

  not (@is_locked() or @closed_empty or (@details.closing_time is some(time) and time <= now))
}

pub data GameIndexes { closes: store.Due }

pub GameIndexes is store.Indexes<Text, Game> {
  fn add_keys(edit self, _id: Text, game: Game) {
    if not game.is_locked() and not game.closed_empty { @closes.add(game.details.closing_time) }
  }
}

pub data Claim { owner_id: Text }

// A game's id and a square's number. A key has one row, so a square can't have two owners.
pub type SquareKey = (Text, Square)

// `by_owner` has the owner's id and then the game's.
pub data ClaimIndexes { by_owner: store.Index<(Text, Text)> }

pub ClaimIndexes is store.Indexes<SquareKey, Claim> {
  fn add_keys(edit self, key: SquareKey, held: Claim) { @by_owner.add((held.owner_id, key.0)) }
}

pub type Event =
  | locked
  | scored(Side, Points)
  | quarter_ended
  | quarter_reopened
  | corrected
  | locked_itself

// `sheet` is how the event left the score. `staff_id` is "" if the grid locked itself.
pub data LogEntry { event: Event, sheet: Scoresheet, staff_id: Text, at: Moment }

// The winner was given the prizes of the quarters from `first_prize` through the one that they won.
pub data Handover { winner_id: Text, first_prize: Quarter, staff_id: Text, at: Moment }

// `handover` is as it was when the manager undid it.
pub data Undoing {
  game_id: Text,
  quarter: Quarter,
  handover: Handover,
  manager_id: Text,
  at: Moment,
}

// A holder's id and then the game's.
pub type MailingKey = (Text, Text)

// Why a mail won't go.
pub type Obstacle = turned_off | disabled | rejected | no_settings

// A mail about wins can go only while it's `ready`, and then only if there's news.
pub type Stage = waiting_until(Moment) | ready | dropped(Obstacle)

// If it isn't confirmed, the relay had the whole mail and never answered.
pub data Mailed { wins: List<Win>, at: Moment, is_confirmed: Bool }

// The mail to one holder about one game. It's made by the lock, so a game that was locked before
// there was such mail has none.
pub data Mailing {
  owes_digits: Bool = true,
  stage: Stage = :ready,
  last_mailed: Mailed? = none,

  // The wins in each later mail that may have gone, since it's on its way or a crash cut it short.
  maybe_mailed: List<List<Win>> = [],
}

pub data MailingIndexes { wait_ends: store.Due }

pub MailingIndexes is store.Indexes<MailingKey, Mailing> {
  fn add_keys(edit self, _key: MailingKey, mailing: Mailing) {
    if mailing.stage is :waiting_until(time) { @wait_ends.add(time) }
  }
}

pub type State {
  // By user id. These are shown to others, and email addresses aren't.
  pub names: store.Table<Text, UserName> = store.Table(),
  pub phones: store.Table<Text, Private<Phone>> = store.Table(),                    // by user id
  pub games: store.Table<Text, Game, store.InMemory, GameIndexes> = store.Table(),  // by id
  pub squares: store.Table<SquareKey, Claim, store.InMemory, ClaimIndexes> = store.Table(),

  // By game id, and then in order from 0.
  pub log: store.Table<(Text, Int), LogEntry> = store.Table(),

  // By game id and the quarter that was won.
  pub handovers: store.Table<(Text, Quarter), Handover> = store.Table(),
  pub undoings: store.Table<Int, Undoing> = store.Table(),  // in order from 0
  pub mailings: store.Table<MailingKey, Mailing, store.InMemory, MailingIndexes> = store.Table(),

  // By user id. This is when they turned their mail about games off, if they have.
  pub mail_turned_off: store.Table<Text, Moment> = store.Table(),
}

pub State is store.Tables

// Every change to a game's digits or score goes through here, so that it's logged.
pub fn State.save_play(edit self, tx: saved_state.Tx, game_id: Str, play: Play, event: Event) {
  game = @games.get(game_id) else panic("the caller has just found it")
  @games.put(game_id, Game { ..game, play })
  entry = LogEntry { event, sheet: play.sheet, staff_id: tx.user_id, at: tx.now }
  @log.insert((game_id, @log.count_under(game_id)), entry)
}

pub fn State.holds_square(self, user_id: Str, game_id: Str) -> Bool {
  // A rule and the code both call this, so only this claim would notice a mistake in it.
  claim result == any square: Square { @squares.row((game_id, square))?.owner_id == user_id }

  @squares.count_by(it => it.by_owner, (user_id, game_id)) > 0
}

pub spec fn State.has_claims(self, game_id: Str) -> Bool {
  any square: Square { @squares.row((game_id, square)) is not none }
}

// A grid that has closed with no claims has promised nothing to anyone.
pub fn State.has_fixed_terms(self, game_id: Str, now: Moment) -> Bool {
  game = @games.get(game_id) else return false
  game.is_locked() or (not game.is_open(now) and @squares.count_under(game_id) > 0)
}

// What's true of all the saved rows, and not just of each change.
pub spec fn State.is_valid(self) -> Bool {
  (every game_id: Text { payouts.handovers_are_due(self, game_id) }) and every key: SquareKey {
    if @squares.row(key) is not none { @games.row(key.0) is not none }
  }
}

pub proof fn new_state_is_valid() { claim State {}.is_valid() }

pub const database = saved_state.Database<State>.new()

// Users sign in with an email address that they've shown is theirs. Their session is in a cookie.
pub const store_options: saved_state.Options = saved_state.Options {
  members: members.Options {
    token_transport: :cookie,
    names: :confirmed_emails,
    // This lets one manager demote or disable another who has left.
    top_role: Role.manager.rank(),
  },
}

pub State is saved_state.Stored {
  keeps_members = true
  keeps_jobs = true
  staff_role = Role.staff.rank()  // The lowest rank for an export that takes `Staff`.

  // This runs after every change, whether a mutation, a job or the server's start made it. If a
  // rule is broken, nothing is saved. Each rule has a name, a condition from rules.stet and any
  // role that it goes by. Its `proved require` has `stet prove` show that no change can break it,
  // and has to be in this function itself.
  fn rules(before: State, after: State, edit tx: saved_state.Tx) {
    // A new table won't compile until it's listed here, which is a reminder to give it rules.
    State {
      names: _,
      phones: _,
      games: _,
      squares: _,
      log: _,
      handovers: _,
      undoings: _,
      mailings: _,
      mail_turned_off: _,
    } = after

    is_staff = tx.role >= Role.staff.rank()
    is_manager = tx.role >= Role.manager.rank()

    // ## People

    tx.guard_rule(
      "only staff can set someone else's name",
      rules.only_own_name_changes(before, after, tx.user_id) or is_staff,
    )

    owner_sets_phone = tx.keeps_rule(
      "only its owner sets a phone number",
      rules.only_own_phone_changes(before, after, tx.user_id),
    )
    proved require owner_sets_phone

    owner_switches_mail = tx.keeps_rule(
      "only its owner turns mail off or on",
      rules.only_own_mail_is_switched(before, after, tx.user_id),
    )
    proved require owner_switches_mail

    // ## Games

    // At its closing time a grid locks itself, which draws its digits and starts its score with
    // nobody signed in. So that one change needs neither a manager nor staff.
    is_closed_by_the_clock = tx.user_id == "" and rules.only_grids_close(before, after, tx.now)

    manager_runs_games = tx.keeps_rule(
      "only a manager sets up or locks a game",
      is_manager or is_closed_by_the_clock or rules.only_scores_change(before, after),
    )
    proved require manager_runs_games

    locked_games_stand = tx.keeps_rule(
      "a locked game keeps its digits and its terms",
      rules.locked_games_stand(before, after),
    )
    proved require locked_games_stand

    closed_games_stand = tx.keeps_rule(
      "a game that has closed with claims keeps its terms",
      rules.closed_games_stand(before, after, tx.now),
    )
    proved require closed_games_stand

    staff_keep_score = tx.keeps_rule(
      "only staff change a score",
      is_staff or is_closed_by_the_clock or rules.no_game_changes(before, after),
    )
    proved require staff_keep_score

    // ## The log

    scores_are_logged = tx.keeps_rule(
      "each score is logged for good",
      rules.scores_are_logged(before, after, tx.user_id),
    )
    proved require scores_are_logged

    log_is_true = tx.keeps_rule(
      "the log tells only what happened",
      rules.entries_are_true(before, after, tx.user_id, tx.now),
    )
    proved require log_is_true

    // ## Squares

    digits_fix_squares = tx.keeps_rule(
      "no square changes once there are digits",
      rules.squares_change_only_while_open(before, after),
    )
    proved require digits_fix_squares

    closing_fixes_squares = tx.keeps_rule(
      "no square changes once the closing time has come",
      rules.squares_change_only_in_time(before, after, tx.now),
    )
    proved require closing_fixes_squares

    owners_stay = tx.keeps_rule("a square has one owner", rules.owners_stay(before, after))
    proved require owners_stay

    within_allowance = tx.keeps_rule(
      "nobody claims more than the allowance",
      rules.claims_are_within_allowance(before, after),
    )
    proved require within_allowance

    // That rule counts with an index. This is the same rule, by the squares themselves.
    proved require tx.skips_proof or allowance.is_kept(before, after)

    customers_change_own_squares = tx.keeps_rule(
      "a customer changes only their own squares",
      is_staff or rules.only_own_squares_change(before, after, tx.user_id),
    )
    proved require customers_change_own_squares

    staff_claim_for_others = tx.keeps_rule(
      "staff can't claim a square for themselves",
      not is_staff or rules.only_others_gain_squares(before, after, tx.user_id),
    )
    proved require staff_claim_for_others

    // ## Handovers

    staff_hand_over_once = tx.keeps_rule(
      "only staff hand a prize over, and only once",
      if is_staff {
        rules.no_handover_is_overwritten(before, after)
      } else {
        rules.no_handover_changes(before, after)
      },
    )
    proved require staff_hand_over_once

    handovers_are_signed = tx.keeps_rule(
      "a handover says who made it and when",
      rules.handovers_are_signed(before, after, tx.user_id, tx.now),
    )
    proved require handovers_are_signed

    winners_get_prizes = tx.keeps_rule(
      "a prize that's handed over is the winner's",
      rules.handovers_stand(before, after),
    )
    proved require winners_get_prizes

    // This one covers scores and undoings too.
    worker_holds_no_square = tx.keeps_rule(
      "nobody works a game in which they hold a square",
      rules.worker_holds_no_square(before, after, tx.user_id),
    )
    proved require worker_holds_no_square

    // ## Undoings

    manager_undoes = tx.keeps_rule(
      "only a manager undoes a handover",
      is_manager or rules.no_handover_is_undone(before, after),
    )
    proved require manager_undoes

    undoings_are_kept = tx.keeps_rule(
      "each undoing is kept for good",
      rules.undoings_are_kept(before, after, tx.user_id, tx.now),
    )
    proved require undoings_are_kept

    undoings_are_true =
      tx.keeps_rule("only what was undone is listed", rules.undoings_are_true(before, after))
    proved require undoings_are_true

    // ## Mail

    wins_start_a_wait = tx.keeps_rule(
      "whoever's wins change is due a mail ten minutes later",
      rules.changed_wins_start_a_wait(before, after, tx.now),
    )
    proved require wins_start_a_wait

    mail_starts_at_the_lock = tx.keeps_rule(
      "only a game's lock starts its mail",
      rules.mail_starts_at_the_lock(before, after),
    )
    proved require mail_starts_at_the_lock
  }

  // A new build starts by running this with an empty `before`. From then on, the last line proves
  // that every change keeps the rows valid, so they needn't be walked again.
  fn invariants(before: State, after: State, edit checks: saved_state.Checks) {
    are_valid = before.games.size() > 0 or rules.all_rows_are_valid(after)
    checks.guard_rule("each square has a game, and each handover is its winner's", are_valid)
    proved require if before.is_valid() and checks.have_passed() and are_valid { after.is_valid() }
  }
}
