// Who may see and do what. Queries and mutations ask these functions, and don't test the user
// themselves.
import calls
import server/backend { Tx, User }
import server/members { Member }
import server/private_rows
import server/store
import ./roles
import ./roles { Role }
import ./state { Claim, Game, LogEntry, Phone, Play, SquareKey, State }

pub type Action = play | help_customers | see_people | keep_score | run_games | give_roles

// The first row that matches wins.
table refusal(action: Action, role: Role) -> Str? {
  :play                                         | :customer => none
  :play                                         | _         => "Staff can't claim squares for themselves, since they enter the scores."
  :help_customers                               | :customer => "Only the counter staff can do that for someone else."
  :keep_score                                   | :customer => "Only the counter staff can enter a score."
  :see_people                                   | :customer => "Only the counter staff can see the list of people."
  :help_customers or :see_people or :keep_score | _         => none
  :run_games or :give_roles                     | :manager  => none
  :run_games                                    | _         => "Only the counter manager can set up or lock a game."
  :give_roles                                   | _         => "Only the counter manager can give someone a role."
}

// The page asks for this, so that it offers only what the server would allow.
pub fn allowed(user: User) -> List<Action> {
  Action.all.filter(action => refusal(action, roles.with_rank(user.role)) is none)
}

pub fn permit(rank: Int, action: Action) {
  if refusal(action, roles.with_rank(rank)) is some(reason) { fail calls.forbidden(reason) }
}

pub fn permit_acting_for(tx: Tx, customer_id: Str) {
  if customer_id != tx.user_id { permit(tx.role, :help_customers) }
}

// ## People

// This only decides which buttons are drawn, since server/members enforces the same itself.
pub fn may_change_account(user: User, member: Member) -> Bool {
  member.role < user.role or (user.role >= Role.manager.rank() and member.id != user.id)
}

pub fn may_be_given_squares(member: Member) -> Bool {
  not member.disabled and roles.with_rank(member.role) is :customer
}

pub fn permit_claiming_for(tx: Tx, customer_id: Str) {
  permit(tx.role, :help_customers)
  member = tx.members.get(customer_id) else fail calls.not_found("That customer isn't here.")
  if customer_id == tx.user_id or not may_be_given_squares(member) {
    fail calls.invalid("Only a customer whose account is enabled can be given a square.")
  }
}

// Returns none if they've given no number, or if it isn't for this user to see.
pub fn phone(db: State, user: User, owner_id: Str) -> Phone? {
  claim if result is not none {
    db.phones.row(owner_id)?.owner == user.id or user.role >= Role.staff.rank()
  }

  stored = try db.phones.get(owner_id)
  is_staff = refusal(:see_people, roles.with_rank(user.role)) is none
  stored.read(private_rows.read_as(if is_staff { stored.owner } else { user.id }))
}

// ## Games
// Everyone who is signed in may see every game, and who has each square.

const games_per_page = 24

pub fn newest_games(db: State, cursor: Str) -> store.Page<(Text, Game)> {
  db.games.all().reversed().page(cursor, games_per_page, (id, game) => (id, game))
}

pub fn game(db: State, id: Str) -> Game {
  db.games.get(id) else fail calls.not_found("That game isn't here. It may have been deleted.")
}

pub fn game_to_claim_in(db: State, id: Str) -> Game {
  found = game(db, id)
  if found.is_locked() {
    fail calls.invalid("Claims have closed, since the grid is locked.")
  }

  found
}

pub fn game_to_run(db: State, rank: Int, id: Str) -> Game {
  permit(rank, :run_games)
  game(db, id)
}

pub fn play_to_score(db: State, rank: Int, id: Str) -> Play {
  permit(rank, :keep_score)
  game(db, id).play else fail calls.invalid("The manager has to lock the grid first.")
}

// They're in the order of their numbers.
pub fn claims(db: State, game_id: Str) -> List<(SquareKey, Claim)> {
  db.squares.all().under(game_id).to_list()
}

// A game has a few dozen entries, so the limit is only there to bound a reply.
pub fn newest_log_entries(db: State, game_id: Str) -> List<((Text, Int), LogEntry)> {
  db.log.all().under(game_id).reversed().limit(500).to_list()
}
