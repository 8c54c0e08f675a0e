// Who may see and do what. Queries and mutations ask these functions, and don't test the user
// themselves. A function here returns rows only if that depends on who is asking. people.stet says
// which of its changes Stet's sign-in checks instead.
import calls
import server/backend { Tx, User }
import server/members { Member }
import server/private_rows
import ./lookup
import ./payouts { Win }
import ./roles
import ./roles { Role }
import ./state { Game, Phone, Play, State, Undoing }

pub type Action =
  | play
  | help_customers
  | see_people
  | keep_score
  | hand_over_prizes
  | undo_handovers
  | run_games
  | give_roles
  | copy_squares

// The first row that matches wins.
table may(role: Role, action: Action) -> Bool {
  :customer | :play                     => true
  :customer | _                         => false
  _         | :play                     => false
  :staff    | :undo_handovers           => false
  :staff    | :copy_squares             => false
  :staff    | :run_games or :give_roles => false
  _         | _                         => true
}

table refusal(action: Action) -> Str {
  :play             => "Staff can't claim squares for themselves, since they enter the scores."
  :help_customers   => "Only the counter staff can do that for someone else."
  :see_people       => "Only the counter staff can see the list of people."
  :keep_score       => "Only the counter staff can enter a score."
  :hand_over_prizes => "Only the counter staff can hand over prizes."
  :undo_handovers   => "Only a manager can undo a handover."
  :run_games        => "Only the counter manager can set up or lock a game."
  :copy_squares     => "Only the counter manager can copy squares from another game."
  :give_roles       => "Only the counter manager can give someone a role."
}

// The page asks for this, so that it offers only what the server would allow.
pub fn allowed(user: User) -> List<Action> {
  Action.all.filter(action => may(roles.with_rank(user.role), action))
}

pub fn permit(rank: Int, action: Action) {
  claim succeeds == match action {
    :play => rank < Role.staff.rank()
    :help_customers | :see_people | :keep_score | :hand_over_prizes => rank >= Role.staff.rank()
    :undo_handovers | :run_games | :copy_squares | :give_roles => rank >= Role.manager.rank()
  }

  if not may(roles.with_rank(rank), action) { fail calls.forbidden(refusal(action)) }
}

pub fn permit_acting_for(tx: Tx, customer_id: Str) {
  if customer_id != tx.user_id { permit(tx.role, :help_customers) }
}

// ## People

// For a role or a disabled account, server/members enforces the same itself.
pub fn may_change_account(user: User, member: Member) -> Bool {
  member.role < user.role or (user.role >= Role.manager.rank() and member.id != user.id)
}

// Fails with `why_not` if they're staff, but that account isn't theirs to change.
fn account_to_change(user: User, tx: Tx, id: Str, why_not: Str) -> Member {
  permit(user.role, :help_customers)
  member = tx.members.get(id) else fail calls.not_found("That account isn't here.")
  if not may_change_account(user, member) { fail calls.forbidden(why_not) }
  member
}

pub fn permit_renaming(user: User, tx: Tx, id: Str) {
  _ = account_to_change(user, tx, id, "That name isn't yours to change.")
}

pub fn permit_new_link(user: User, tx: Tx, id: Str) {
  claim succeeds
    == (user.role >= Role.staff.rank()
      and tx.members.get(id) is some(invitee)
      and invitee.invited
      and not invitee.disabled
      and (invitee.role < user.role
        or (user.role >= Role.manager.rank() and invitee.id != user.id)))

  member = account_to_change(user, tx, id, "Only a manager can send them a new link.")
  if not member.invited {
    fail calls.invalid("They've already accepted their invitation.")
  }

  if member.disabled {
    fail calls.invalid("They're disabled, so enable them first.")
  }
}

pub fn may_be_given_squares(member: Member) -> Bool {
  not member.disabled and roles.with_rank(member.role) is :customer
}

pub fn may_claim_for(tx: Tx, id: Str) -> Bool {
  id != tx.user_id and tx.members.get(id) is some(member) and may_be_given_squares(member)
}

pub fn permit_claiming_for(tx: Tx, customer_id: Str) {
  permit(tx.role, :help_customers)
  if tx.members.get(customer_id) is none { fail calls.not_found("That customer isn't here.") }
  if not may_claim_for(tx, customer_id) {
    fail calls.invalid("Only a customer whose account is enabled can be given a square.")
  }
}

// Returns none if they've given no number, or if it isn't for this user to see.
pub fn phone(db: State, user: User, owner_id: Str) -> Phone? {
  claim if result is not none {
    db.phones.row(owner_id)?.owner == user.id or user.role >= Role.staff.rank()
  }

  stored = try db.phones.get(owner_id)
  is_staff = may(roles.with_rank(user.role), :see_people)
  stored.read(private_rows.read_as(if is_staff { stored.owner } else { user.id }))
}

// ## Games
// Everyone who is signed in may see every game, and who has each square.

pub fn game_to_run(db: State, rank: Int, id: Str) -> Game {
  permit(rank, :run_games)
  lookup.game(db, id)
}

// For the score and the prizes, a role isn't enough, since a player may have been given one.
pub fn permit_working(db: State, tx: Tx, action: Action, game_id: Str) {
  permit(tx.role, action)
  if db.holds_square(tx.user_id, game_id) {
    fail calls.forbidden("You have a square in this game, so a colleague has to do that.")
  }
}

// The prize desk asks for this, so that it offers only what `permit_working` would allow.
pub fn is_playing(db: State, user: User, game_id: Str) -> Bool { db.holds_square(user.id, game_id) }

pub fn play_to_score(db: State, tx: Tx, id: Str) -> Play {
  permit_working(db, tx, :keep_score, id)
  lookup.game(db, id).play else fail calls.invalid("The manager has to lock the grid first.")
}

// ## Prizes
// Who won is on the board, but whether they've collected is between them and the staff.

pub fn own_wins(db: State, user: User) -> List<Win> {
  claim every won in result { won.is_due(db) and won.winner_id == user.id }
  claim every won: Win {
    if won.is_due(db) and won.winner_id == user.id { result.has(won) }
  }

  payouts.newest_wins(db).filter(win => win.winner_id == user.id)
}

pub fn all_wins(db: State, user: User) -> List<Win> {
  claim succeeds == (user.role >= Role.staff.rank())
  claim if succeeds {
    every won in result { won.is_due(db) }
  }

  claim if succeeds {
    every won: Win {
      if won.is_due(db) { result.has(won) }
    }
  }

  permit(user.role, :hand_over_prizes)
  payouts.newest_wins(db)
}

// The newest is first.
pub fn undoings(db: State, user: User) -> List<(Int, Undoing)> {
  permit(user.role, :hand_over_prizes)
  db.undoings.all().to_list().reversed()
}
