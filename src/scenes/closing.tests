// A game's closing time. The kickoff is on Sunday at 18:00.
import calls { Seen }
import time
import server/scenarios { TestClient, checkpoint, move_clock, wait }
import ../../share/details { Details }
import ../account { id_of, joined, signed_in }
import ../games
import ../games { edit_game, new_game, sample_details }
import ../locking { lock_grid }
import ../main { on_sunday, sunday, wait_until }
import ../people { invited }
import ../squares
import ../squares { claim_all, owners }

with scenarios

fn close_at(manager: TestClient, id: Str, time: Moment?) {
  edit_game(manager, id, details => details.closing_time = time)
}

pub fn game_closing_at(manager: TestClient, time: Str) -> Text {
  manager.send(Server.games.create(Details { ..sample_details(), closing_time: sunday(time) }))
}

fn delete_game(manager: TestClient, id: Str) {
  manager.send(Server.games.delete(Seen.of(manager.send(Server.games.setup(id)))))
}

test "a closing time is still to come when it's set, and until the lock it's by the kickoff" {
  on_sunday("16:00", manager => {
    id = new_game(manager)
    for (time, why) in [("18:01", "later than the kickoff"), ("15:59", "already passed")] {
      expect game_closing_at(manager, time) fails e and e.message.contains(why)
      expect close_at(manager, id, sunday(time)) fails e and e.message.contains(why)
    }

    for time in ["18:00", "17:30"] { close_at(manager, id, sunday(time)) }
    expect edit_game(manager, id, details => details.kickoff = sunday("17:00")) fails e
      and e.message.contains("later than the kickoff")

    claim_all(joined("ann"), id, [1])
    lock_grid(manager, id)
    expect close_at(manager, id, each(none, some(sunday("17:00")))) fails e
      and e.message.contains("The grid is locked")
    edit_game(manager, id, details => details.kickoff = sunday("17:00"))
  })
}

test "from the closing time, no square changes and the terms are fixed" {
  on_sunday("17:29", manager => {
    (id, di, (sam, _)) = (game_closing_at(manager, "17:30"), joined("di"), invited("sam", :staff))
    wait_until(sunday("17:30") - 1s)
    claim_all(di, id, [4])
    wait_until(sunday("17:30"))
    expect claim_all(di, id, [5]) fails e and e.message.contains("Claims have closed")
    expect sam.send(Server.squares.claim_for(id, 5, id_of(di))) fails e
      and e.message.contains("Claims have closed")
    for caller in [copy di, sam] {
      expect caller.send(Server.squares.free(id, 4, id_of(di))) fails e
        and e.message.contains("Claims have closed")
    }

    expect close_at(manager, id, sunday("17:45")) fails e and e.kind is :invalid
    expect edit_game(manager, id, details => details.prizes.first = "Gum") fails e
      and e.kind is :invalid
    expect delete_game(manager, id) fails e and e.message.contains("can't be deleted")
    edit_game(manager, id, details => details.title = "The replay")
    expect owners(di, id) == ["4 di"]
  })
}

test "a grid that closed with no claims can still be edited or deleted" {
  on_sunday("17:29", manager => {
    (id, ann) = (game_closing_at(manager, "17:30"), joined("ann"))
    wait_until(sunday("17:31"))
    edit_game(manager, id, details => details.prizes.first = "Gum")
    expect claim_all(ann, id, [1]) fails e and e.message.contains("Claims have closed")
    delete_game(manager, id)
  })
}
