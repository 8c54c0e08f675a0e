// Who may see and do what. Queries and mutations ask these functions, and don't test the user
// themselves.
import calls
import server/backend { Tx, User }
import server/members { Member }
import server/private_rows
import server/store
import ./payouts { Win }
import ./roles
import ./roles { Role }
import ./state { Claim, Game, LogEntry, Phone, Play, SquareKey, State, Undoing }

pub type Action =
  | play
  | help_customers
  | see_people
  | keep_score
  | hand_over_prizes
  | undo_handovers
  | run_games
  | give_roles
  | copy_squares

// The first row that matches wins.
table may(role: Role, action: Action) -> Bool {
  :customer | :play                     => true
  :customer | _                         => false
  _         | :play                     => false
  :staff    | :undo_handovers           => false
  :staff    | :copy_squares             => false
  :staff    | :run_games or :give_roles => false
  _         | _                         => true
}

table refusal(action: Action) -> Str {
  :play             => "Staff can't claim squares for themselves, since they enter the scores."
  :help_customers   => "Only the counter staff can do that for someone else."
  :see_people       => "Only the counter staff can see the list of people."
  :keep_score       => "Only the counter staff can enter a score."
  :hand_over_prizes => "Only the counter staff can hand over prizes."
  :undo_handovers   => "Only a manager can undo a handover."
  :run_games        => "Only the counter manager can set up or lock a game."
  :copy_squares     => "Only the counter manager can copy squares from another game."
  :give_roles       => "Only the counter manager can give someone a role."
}

// The page asks for this, so that it offers only what the server would allow.
pub fn allowed(user: User) -> List<Action> {
  Action.all.filter(action => may(roles.with_rank(user.role), action))
}

pub fn permit(rank: Int, action: Action) {
  claim succeeds == match action {
    :play => rank < Role.staff.rank()
    :help_customers | :see_people | :keep_score | :hand_over_prizes => rank >= Role.staff.rank()
    :undo_handovers | :run_games | :copy_squares | :give_roles => rank >= Role.manager.rank()
  }

  if not may(roles.with_rank(rank), action) { fail calls.forbidden(refusal(action)) }
}

pub fn permit_acting_for(tx: Tx, customer_id: Str) {
  if customer_id != tx.user_id { permit(tx.role, :help_customers) }
}

// ## People

// For a role or a disabled account, server/members enforces the same itself.
pub fn may_change_account(user: User, member: Member) -> Bool {
  member.role < user.role or (user.role >= Role.manager.rank() and member.id != user.id)
}

pub fn permit_renaming(user: User, tx: Tx, id: Str) {
  permit(tx.role, :help_customers)
  member = tx.members.get(id) else fail calls.not_found("That account isn't here.")
  if not may_change_account(user, member) {
    fail calls.forbidden("That name isn't yours to change.")
  }
}

pub fn permit_new_link(user: User, tx: Tx, id: Str) {
  claim succeeds
    == (user.role >= Role.staff.rank()
      and tx.members.get(id) is some(invitee)
      and invitee.invited
      and not invitee.disabled
      and (invitee.role < user.role
        or (user.role >= Role.manager.rank() and invitee.id != user.id)))

  permit(user.role, :help_customers)
  member = tx.members.get(id) else fail calls.not_found("That account isn't here.")
  if not may_change_account(user, member) {
    fail calls.forbidden("Only a manager can send them a new link.")
  }

  if not member.invited {
    fail calls.invalid("They've already accepted their invitation.")
  }

  if member.disabled {
    fail calls.invalid("They're disabled, so enable them first.")
  }
}

pub fn may_be_given_squares(member: Member) -> Bool {
  not member.disabled and roles.with_rank(member.role) is :customer
}

pub fn may_claim_for(tx: Tx, id: Str) -> Bool {
  id != tx.user_id and tx.members.get(id) is some(member) and may_be_given_squares(member)
}

pub fn permit_claiming_for(tx: Tx, customer_id: Str) {
  permit(tx.role, :help_customers)
  if tx.members.get(customer_id) is none { fail calls.not_found("That customer isn't here.") }
  if not may_claim_for(tx, customer_id) {
    fail calls.invalid("Only a customer whose account is enabled can be given a square.")
  }
}

// Returns none if they've given no number, or if it isn't for this user to see.
pub fn phone(db: State, user: User, owner_id: Str) -> Phone? {
  claim if result is not none {
    db.phones.row(owner_id)?.owner == user.id or user.role >= Role.staff.rank()
  }

  stored = try db.phones.get(owner_id)
  is_staff = may(roles.with_rank(user.role), :see_people)
  stored.read(private_rows.read_as(if is_staff { stored.owner } else { user.id }))
}

// ## Games
// Everyone who is signed in may see every game, and who has each square.

const games_per_page = 24

pub fn unfinished_games(db: State) -> List<(Text, Game)> {
  db.games.all().reversed().to_list().filter(((_, game)) => not game.is_finished())
}

pub fn finished_games(db: State, cursor: Str) -> store.Page<(Text, Game)> {
  db.games.all().reversed().page(cursor, games_per_page, (id, game) => {
    if game.is_finished() { some((copy id, copy game)) } else { none }
  })
}

pub fn games_with_claims(db: State) -> List<(Text, Game)> {
  claim every found in result { db.games.row(found.0) == found.1 and db.has_claims(found.0) }
  claim every id: Text {
    if db.games.row(id) is not none and db.has_claims(id) {
      any found in result { found.0 == id }
    }
  }

  db.games.all().to_list().filter(((id, _)) => db.squares.count_under(id) > 0)
}

pub fn newest_game(db: State) -> Game? { db.games.all().reversed().limit(1).values().first() }

pub fn game(db: State, id: Str) -> Game {
  db.games.get(id) else fail calls.not_found("That game isn't here. It may have been deleted.")
}

pub fn game_to_claim_in(db: State, id: Str, now: Moment) -> Game {
  found = game(db, id)
  if found.is_locked() {
    fail calls.invalid("Claims have closed, since the grid is locked.")
  }

  if not found.is_open(now) {
    fail calls.invalid("Claims have closed, since the closing time has come.")
  }

  found
}

pub fn game_to_run(db: State, rank: Int, id: Str) -> Game {
  permit(rank, :run_games)
  game(db, id)
}

// For the score and the prizes, a role isn't enough, since a player may have been given one.
pub fn permit_working(db: State, tx: Tx, action: Action, game_id: Str) {
  permit(tx.role, action)
  if db.holds_square(tx.user_id, game_id) {
    fail calls.forbidden("You have a square in this game, so a colleague has to do that.")
  }
}

// The prize desk asks for this, so that it offers only what `permit_working` would allow.
pub fn is_playing(db: State, user: User, game_id: Str) -> Bool { db.holds_square(user.id, game_id) }

pub fn play_to_score(db: State, tx: Tx, id: Str) -> Play {
  permit_working(db, tx, :keep_score, id)
  game(db, id).play else fail calls.invalid("The manager has to lock the grid first.")
}

// They're in the order of their numbers.
pub fn claims(db: State, game_id: Str) -> List<(SquareKey, Claim)> {
  db.squares.all().under(game_id).to_list()
}

// A game usually has a few dozen entries, which fit on one page.
const entries_per_page = 500

pub fn log_page(db: State, game_id: Str, before: Size?) -> List<(Size, LogEntry)> {
  end = before else db.log.count_under(game_id)
  numbers = List.filled_by(min(end, entries_per_page), i => Size(end - 1 - i))
  prove every number in end - numbers.size..end {
    numbers[end - 1 - number] == number and numbers.has(Size(number))
  }

  numbers.filter_map(number => db.log.get((game_id, number)).map(entry => (number, entry)))
}

// The ids of those who are in this game's log.
pub fn scorers(db: State, user: User, game_id: Str) -> Set<Text> {
  permit(user.role, :see_people)
  Set.of(db.log.all().under(game_id).map(row => row.value().staff_id).filter(id => id != ""))
}

// ## Prizes
// Who won is on the board, but whether they've collected is between them and the staff.

pub fn own_wins(db: State, user: User) -> List<Win> {
  claim every won in result { won.is_due(db) and won.winner_id == user.id }
  claim every won: Win {
    if won.is_due(db) and won.winner_id == user.id { result.has(won) }
  }

  newest_wins(db).filter(win => win.winner_id == user.id)
}

pub fn all_wins(db: State, user: User) -> List<Win> {
  claim succeeds == (user.role >= Role.staff.rank())
  claim if succeeds {
    every won in result { won.is_due(db) }
  }

  claim if succeeds {
    every won: Win {
      if won.is_due(db) { result.has(won) }
    }
  }

  permit(user.role, :hand_over_prizes)
  newest_wins(db)
}

// The newest is first.
pub fn undoings(db: State, user: User) -> List<(Int, Undoing)> {
  permit(user.role, :hand_over_prizes)
  db.undoings.all().to_list().reversed()
}

fn newest_wins(db: State) -> List<Win> {
  claim every won in result { won.is_due(db) }
  claim every won: Win {
    if won.is_due(db) { result.has(won) }
  }

  ids = db.games.all().reversed().keys()
  prove every won: Win {
    if won.is_due(db) { ids.has(won.game_id) }
  }

  ids.flat_map(id => payouts.wins_in(db, id))
}
