// The game and the people that the scenes about mail, handovers and invitations share.
import server/scenarios { Checkpoint, TestClient, checkpoint, wait }
import ../../share/grid { Square }
import ../people
import ../prizes
import ../squares
import ../helpers/accounts { invited, listed_id, new_customer }
import ../helpers/calendar { on_sunday, skip_to }
import ../helpers/grids { claim_all, draw_of, game_closing_at, lock_grid }
import ../helpers/mailbox { mails_to }
import ../helpers/scores { correct_to, finish_quarter, seen_score }

// Ann has squares 1 and 12, Bo has 2, Cy has 3 and Di has 4. Cy hasn't accepted his invitation, and
// Sam is staff. `since` is from before the lock.
pub data Pool {
  id: Text,
  manager: TestClient,
  sam: TestClient,
  ann: TestClient,
  bo: TestClient,
  since: Checkpoint,
}

// It closes on Sunday at 17:30.
pub fn open_pool(manager: TestClient) -> Pool {
  (ann, bo, di, (sam, _)) =
    (new_customer("ann"), new_customer("bo"), new_customer("di"), invited("sam", :staff))
  sam.send(Server.people.invite("cy", "cy@example.com", :customer))
  id = game_closing_at(manager, "17:30")
  claim_all(ann, id, [12, 1])
  claim_all(bo, id, [2])
  sam.send(Server.squares.claim_for(id, 3, listed_id(sam, "cy")))
  claim_all(di, id, [4])
  _ = new_customer("ed")
  Pool { id, manager, sam, ann, bo, since: checkpoint() }
}

// What each mail to them says, on one line, apart from what every mail has to have.
pub fn Pool.told(self, name: Str, since: Checkpoint) -> List<Text> {
  mails_to(name, since).map(mail => {
    lines = mail.body.lines().filter(line => not line.is_blank())
    expect mail.header("subject").ends_with(": Championship Sunday, Packers at Bears")
    expect lines[0] == "Championship Sunday: Packers at Bears"
    expect lines[lines.size - 2..] == [
      "See the board: https://app.example/games/{@id}",
      "You can turn these emails off on your account page.",
    ]
    lines[1..lines.size - 2].join(" ")
  })
}

pub fn Pool.set_disabled(self, name: Str, is_disabled: Bool) {
  @sam.send(Server.people.set_disabled(listed_id(@sam, name), is_disabled))
}

pub const collect = "Collect at the counter, if you haven't yet."

// Runs a scene from just before 9:00, when the grid is locked and everyone has had their digits.
pub fn on_monday(scene: fn(Pool)) {
  on_sunday("17:00", manager => {
    pool = open_pool(manager)
    lock_grid(manager, pool.id)
    wait(2s)
    skip_to("08:55")
    scene(Pool { ..pool, since: checkpoint() })
  })
}

// Gives each quarter that has begun a score that picks that square, or else the last one's score.
pub fn Pool.land_on(self, squares: [Square]) {
  drawn = draw_of(@sam, @id) else never
  begun = seen_score(@sam, @id).value.sheet.scores.size
  correct_to(@sam, @id, List.filled_by(begun, i => {
    square = squares[min(i, squares.size - 1)]
    (10 * i + drawn.away[(square - 1) / 10], 10 * i + drawn.home[(square - 1) % 10])
  }))
}

pub fn Pool.end_on(self, squares: [Square]) {
  @land_on(squares)
  finish_quarter(@sam, @id)
}

// Ann wins Q1 at 9:00 and Q3 at 9:02, Q2 is unclaimed, and Bo wins Q4 at 9:03.
pub fn Pool.play_out(self) {
  squares: List<Square> = [1, 100, 12, 2]
  for i in 0..4 {
    skip_to("09:0{i}")
    @end_on(squares[..i + 1])
  }
}

// Ann wins Tape, Bo Wrench, Cy Cutter and Di Torch, and nobody has collected.
pub fn finished_pool(manager: TestClient) -> Pool {
  pool = open_pool(manager)
  lock_grid(manager, pool.id)
  squares: List<Square> = [1, 2, 3, 4]
  for i in 0..4 { pool.end_on(squares[..i + 1]) }
  pool
}

// The wins that the prize desk has as collected or as waiting, as in "Tape for ann".
pub fn Pool.wins(self, are_collected: Bool) -> List<Text> {
  @sam.send(Server.prizes.desk())
    .filter(entry => (entry.prize.receipt is not none) == are_collected)
    .map(entry => "{entry.prize.prizes.join(" and ")} for {entry.winner}")
}
