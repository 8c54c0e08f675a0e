// Setting a game up, claiming its squares and locking it.
import calls { Edit, Seen }
import server/scenarios { TestClient }
import ../../share/details { Details, Prizes, Teams }
import ../../share/draw { Draw }
import ../../share/grid { Square }
import ../board
import ../games
import ../locking
import ../squares
import ./calendar { sunday }

pub fn sample_details() -> Details {
  Details {
    title: "Championship Sunday",
    teams: Teams { home: "Bears", away: "Packers" },
    kickoff: sunday("18:00"),
    allowance: 3,
    prizes: Prizes { first: "Tape", second: "Wrench", third: "Cutter", fourth: "Torch" },
  }
}

pub fn new_game(manager: TestClient) -> Text { manager.send(Server.games.create(sample_details())) }

pub fn later_game(manager: TestClient, title: Str, days_later: Int) -> Text {
  kickoff = sample_details().kickoff + 24h * days_later
  manager.send(Server.games.create(Details { ..sample_details(), title, kickoff }))
}

pub fn game_closing_at(manager: TestClient, time: Str) -> Text {
  manager.send(Server.games.create(Details { ..sample_details(), closing_time: sunday(time) }))
}

pub fn edit_game(manager: TestClient, id: Str, change: fn(edit Details)) {
  saved = manager.send(Server.games.setup(id)).details
  var changed = copy saved
  change(edit changed)
  _ = manager.send(Server.games.update(id, Edit.of(saved, changed)))
}

pub fn delete_game(manager: TestClient, id: Str) {
  manager.send(Server.games.delete(Seen.of(manager.send(Server.games.setup(id)))))
}

pub fn claim_all(customer: TestClient, game_id: Str, squares: [Square]) {
  for square in squares { customer.send(Server.squares.claim_own(game_id, square)) }
}

// Lists the claimed squares, as in "7 ann".
pub fn owners(viewer: TestClient, game_id: Str) -> List<Text> {
  viewer.send(Server.board.show(game_id)).claims.map(held => "{held.square} {held.name}")
}

pub fn lock_call(manager: TestClient, id: Str) -> calls.ExportCall<()> {
  Server.locking.lock(Seen.of(manager.send(Server.games.setup(id))))
}

pub fn lock_grid(manager: TestClient, id: Str) { manager.send(lock_call(manager, id)) }

pub fn draw_of(viewer: TestClient, id: Str) -> Draw? {
  viewer.send(Server.board.show(id)).play?.draw
}
