// The server's routes.
import server/backend
import server/http
import ./account
import ./account_mail
import ./board
import ./copying
import ./game_mail
import ./games
import ./locking
import ./people
import ./prizes
import ./profile
import ./reset
import ./scoring
import ./squares
import ./state { database }

pub fn config() -> http.Config {
  http.Config {
    logged_params: ["id"],  // The log shows each mutation's id, so it mustn't be a secret.
  }
}

// A file's add_routes serves its queries and mutations.
pub fn add(edit router: backend.Router) {
  account.add_routes(edit router)
  board.add_routes(edit router)
  copying.add_routes(edit router)
  games.add_routes(edit router)
  locking.add_routes(edit router)
  people.add_routes(edit router)
  prizes.add_routes(edit router)
  profile.add_routes(edit router)
  reset.add_routes(edit router)
  scoring.add_routes(edit router)
  squares.add_routes(edit router)
  backend.add_sign_out(edit router, database)
  router.background(() => account_mail.send_links(database))
  router.background(() => locking.close_grids_on_time())
  router.background(() => game_mail.queue_settled_wins())
  router.background(() => game_mail.send_queued())
}

// Says who sent each request.
pub fn identify(request: backend.Credentials) -> backend.Identity {
  backend.identify(request, database.members())
}
