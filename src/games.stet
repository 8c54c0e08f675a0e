// The list of games, and what the manager does to set one up.
import calls
import server/backend { Tx, User }
import ../share/details { Details }
import ./access
import ./state { Game, State }

pub data Summary { key id: Text, details: Details }

// `next` is what to pass as `before` for the following page, if there is one.
pub data GamePage { games: List<Summary>, next: Text? }

// Gives the games that were set up last first.
export query list(_user: User, db: State, before: Text?) -> GamePage {
  page = access.newest_games(db, before else "")
  games = page.items.map(((id, game)) => Summary { id, details: game.details })
  GamePage { games, next: page.next }
}

// Returns the new game's id.
export mutation create(edit db: State, edit tx: Tx, details: Details) -> Text {
  access.permit(tx.role, :run_games)
  check_teams(details)
  check_kickoff(details, tx.now)
  id = tx.new_id()
  db.games.insert(id, Game { details })
  id
}

fn check_teams(details: Details) {
  if details.teams.are_alike() {
    fail calls.invalid("The two teams need different names.", field: "teams.home")
  }
}

fn check_kickoff(details: Details, now: Moment) {
  if details.kickoff < now {
    fail calls.invalid("That time has already passed.", field: "kickoff")
  }
}
