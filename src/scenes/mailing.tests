// The mail to the players.
import calls
import server/scenarios {
  Checkpoint, OutgoingCall, TestClient, anonymous, checkpoint, set_peer, start, wait,
}
import ../../share/draw { Draw }
import ../account { joined, mailed_code }
import ../locking { draw_of }
import ../main { on_sunday, sunday, wait_until }
import ../people
import ../people { invited, listed_id }
import ../profile { set_mail }
import ../reset
import ../squares
import ../squares { claim_all }
import ./closing { game_closing_at }

with scenarios

// Ann has squares 1 and 12, Bo has 2, Cy has 3 and Di has 4. Cy hasn't accepted his invitation, and
// Sam is staff. `since` is from before the lock.
pub data Pool {
  id: Text,
  manager: TestClient,
  sam: TestClient,
  ann: TestClient,
  bo: TestClient,
  since: Checkpoint,
}

// It closes on Sunday at 17:30.
pub fn open_pool(manager: TestClient) -> Pool {
  (ann, bo, di, (sam, _)) = (joined("ann"), joined("bo"), joined("di"), invited("sam", :staff))
  sam.send(Server.people.invite("cy", "cy@example.com", :customer))
  id = game_closing_at(manager, "17:30")
  claim_all(ann, id, [12, 1])
  claim_all(bo, id, [2])
  sam.send(Server.squares.claim_for(id, 3, listed_id(sam, "cy")))
  claim_all(di, id, [4])
  _ = joined("ed")
  Pool { id, manager, sam, ann, bo, since: checkpoint() }
}

pub fn mails_to(name: Str, since: Checkpoint) -> List<OutgoingCall> {
  since.outgoing_calls("MAIL {name}@example.com")
}

// What each mail to them says, on one line, apart from what every mail has to have.
pub fn Pool.told(self, name: Str, since: Checkpoint) -> List<Text> {
  mails_to(name, since).map(mail => {
    lines = mail.body.lines().filter(line => not line.is_blank())
    expect mail.header("subject").ends_with(": Championship Sunday, Packers at Bears")
    expect lines[0] == "Championship Sunday: Packers at Bears"
    expect lines[lines.size - 2..] == [
      "See the board: https://app.example/games/{@id}",
      "You can turn these emails off on your account page.",
    ]
    lines[1..lines.size - 2].join(" ")
  })
}

test "when the grid locks itself, each holder gets one mail with their own digits" {
  on_sunday("17:29", manager => {
    pool = open_pool(manager)
    wait_until(sunday("17:31"))
    Draw { away, home } = draw_of(manager, pool.id) else never
    opening = "The grid is locked, and these are your digits."
    expect pool.told("ann", pool.since) == [
      "{opening} Square 1: Packers {away[0]}, Bears {home[0]} Square 12: Packers {away[1]}, Bears {home[1]}",
    ]
    for i, name in ["bo", "cy", "di"] {
      expect pool.told(name, pool.since)
        == ["{opening} Square {i + 2}: Packers {away[0]}, Bears {home[i + 1]}"]
    }

    start([])
    wait(1m)
    expect pool.since.outgoing_calls("MAIL").size == 4
  })
}

pub fn Pool.set_disabled(self, name: Str, is_disabled: Bool) {
  @sam.send(Server.people.set_disabled(listed_id(@sam, name), is_disabled))
}

test "someone who is disabled or has turned mail off gets no digits, then or later" {
  on_sunday("17:29", manager => {
    pool = open_pool(manager)
    set_mail(pool.bo, false)
    pool.set_disabled("di", true)
    wait_until(sunday("17:31"))
    anonymous().send(Server.reset.send_link("bo@example.com"))
    expect mailed_code("bo", pool.since) != ""

    set_mail(pool.bo, true)
    pool.set_disabled("di", false)
    wait(2m)
    expect mails_to("bo", pool.since).map(mail => mail.header("subject")) == ["Reset your password"]
    expect mails_to("di", pool.since).is_empty() and mails_to("ann", pool.since).size == 1
  })
}

test "digits wait through an outage and a restart, but not for someone who stopped getting mail" {
  on_sunday("17:29", manager => {
    pool = open_pool(manager)
    set_peer("smtp", :down)
    wait_until(sunday("17:35"))
    for is_stopped in [true, false] {
      set_mail(pool.bo, not is_stopped)
      pool.set_disabled("di", is_stopped)
    }

    set_mail(pool.ann, true)
    start([])
    set_peer("smtp", :ok)
    wait(1m)
    expect ["ann", "bo", "cy", "di"].map(name => mails_to(name, pool.since).size) == [1, 0, 1, 0]
  })
}
