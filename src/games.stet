// The list of games, and what the manager does to set one up.
import calls { Edit, Seen }
import server/backend { Now, Tx, User }
import server/store
import ../share/details { Allowance, Details }
import ../share/grid { Square }
import ../share/scoresheet { Scoresheet }
import ./access
import ./lookup
import ./state { Game, SquareKey, State }

// `sheet` is none until the grid is locked. `own` is those of the claimed squares that are the
// user's.
pub data Summary {
  key id: Text,
  details: Details,
  is_open: Bool,
  sheet: Scoresheet?,
  claimed: List<Square>,
  own: List<Square>,
}

// `next` is what to pass as `before` for the following page, if there is one.
pub data GamePage { games: List<Summary>, next: Text? }

// Only finished games are paged, so the first page has all the others. In each group, those that
// were set up last come first.
export query list(user: User, db: State, now: Now, before: Text?) -> GamePage {
  unfinished = if before is none { unfinished_games(db) } else { [] }
  page = finished_games(db, before else "")
  games = (unfinished + page.items).map(((id, game)) => summarize(db, user, now, id, game))
  GamePage { games, next: page.next }
}

const games_per_page = 24

fn unfinished_games(db: State) -> List<(Text, Game)> {
  db.games.all().reversed().to_list().filter(((_, game)) => not game.is_finished())
}

fn finished_games(db: State, cursor: Str) -> store.Page<(Text, Game)> {
  db.games.all().reversed().page(cursor, games_per_page, (id, game) => {
    if game.is_finished() { some((copy id, copy game)) } else { none }
  })
}

fn summarize(db: State, user: User, now: Moment, id: Str, game: Game) -> Summary {
  claims = lookup.claims(db, id)
  Summary {
    id,
    details: game.details,
    is_open: game.is_open(now),
    sheet: game.play?.sheet,
    claimed: claims.map(((key, _)) => key.1),
    own: claims.filter(((_, held)) => held.owner_id == user.id).map(((key, _)) => key.1),
  }
}

// What a new game's form starts with, which is the last game's allowance.
export query usual_allowance(user: User, db: State) -> Allowance {
  access.permit(user.role, :run_games)
  newest_game(db)?.details.allowance else 5
}

fn newest_game(db: State) -> Game? { db.games.all().reversed().limit(1).values().first() }

// Returns the new game's id.
export mutation create(edit db: State, edit tx: Tx, details: Details) -> Text {
  claim if succeeds and details.closing_time is some(time) { tx.now < time <= details.kickoff }

  access.permit(tx.role, :run_games)
  check_teams(details)
  check_kickoff(details, tx.now)
  check_closing_is_to_come(details, tx.now)
  check_closes_by_kickoff(details)
  id = tx.new_id()
  db.games.insert(id, Game { details })
  id
}

// A game as the manager saw it when they chose to lock or delete it.
pub data Setup { key id: Text, details: Details, is_locked: Bool }

pub fn Setup.new(id: Str, game: Game) -> Setup {
  Setup { id, details: game.details, is_locked: game.is_locked() }
}

export query setup(user: User, db: State, id: Text) -> Setup {
  Setup(id, access.game_to_run(db, user.role, id))
}

export mutation update(edit db: State, edit tx: Tx, id: Text, change: Edit<Details>) -> Details {
  // The rules let a manager free anyone's square, so only this stops an edit from doing that.
  claim every key: SquareKey { db.squares.row(key) == (old db).squares.row(key) }
  claim db.games.differs_only_at((old db).games, id)
  claim if succeeds
      and db.games.row(id) is some(saved)
      and saved.details.closing_time is some(time) {
    (saved.is_locked() or time <= saved.details.kickoff)
      and (time > tx.now or (old db).games.row(id)?.details.closing_time == time)
  }

  game = access.game_to_run(db, tx.role, id)
  details = change.over(game.details)
  if db.has_fixed_terms(id, tx.now) and not details.has_same_terms(game.details) {
    reason = if game.is_locked() { "The grid is locked" } else { "Claims have closed" }
    fail calls.invalid("{reason}, so only the title and the kickoff can change.")
  }

  check_teams(details)
  if details.kickoff != game.details.kickoff { check_kickoff(details, tx.now) }
  is_rescheduled = details.closing_time != game.details.closing_time
  if is_rescheduled { check_closing_is_to_come(details, tx.now) }
  if not game.is_locked() { check_closes_by_kickoff(details) }
  db.games.put(id, Game { ..game, details, closed_empty: game.closed_empty and not is_rescheduled })
  details
}

export mutation delete(edit db: State, edit tx: Tx, seen: Seen<Setup>) {
  claim every key: SquareKey {
    key.0 == seen.value.id or db.squares.row(key) == (old db).squares.row(key)
  }

  claim if succeeds { db.games.row(seen.value.id) is none }
  claim db.games.differs_only_at((old db).games, seen.value.id)

  id = seen.value.id
  game = access.game_to_run(db, tx.role, id)
  if game.is_locked() {
    fail calls.invalid("The digits have been drawn, so it can't be deleted.")
  }

  if db.has_fixed_terms(id, tx.now) {
    fail calls.invalid("Claims have closed, so it can't be deleted.")
  }

  seen.check_unchanged(Setup(id, game))
  _ = db.squares.remove_range(:under(id))
  db.games.remove(id)
}

fn check_teams(details: Details) {
  if details.teams.are_alike() {
    fail calls.invalid("The two teams need different names.", field: "teams.home")
  }
}

fn check_kickoff(details: Details, now: Moment) {
  if details.kickoff < now {
    fail calls.invalid("That time has already passed.", field: "kickoff")
  }
}

fn check_closing_is_to_come(details: Details, now: Moment) {
  if details.closing_time is some(time) and time <= now {
    fail calls.invalid("That time has already passed.", field: "closing_time")
  }
}

fn check_closes_by_kickoff(details: Details) {
  if details.closing_time is some(time) and time > details.kickoff {
    fail calls.invalid("The closing time can't be later than the kickoff.", field: "closing_time")
  }
}
