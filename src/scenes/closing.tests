// A game's closing time. The kickoff is on Sunday at 18:00.
import sim
import tasks
import test_tabs { css }
import server/scenarios { TestClient, checkpoint, send_sigterm, start, wait }
import ../../share/details
import ../board
import ../squares
import ../state { Event }
import ../helpers/accounts { id_of, invited, new_customer }
import ../helpers/calendar { on_sunday, server_time, sunday, wait_until }
import ../helpers/grids {
  claim_all, delete_game, draw_of, edit_game, game_closing_at, lock_call, lock_grid, new_game,
  owners,
}

with scenarios

fn close_at(manager: TestClient, id: Str, time: Moment?) {
  edit_game(manager, id, details => details.closing_time = time)
}

test "a closing time is still to come when it's set, and until the lock it's by the kickoff" {
  on_sunday("16:00", manager => {
    id = new_game(manager)
    for (time, why) in [("18:01", "later than the kickoff"), ("15:59", "already passed")] {
      expect game_closing_at(manager, time) fails e and e.message.contains(why)
      expect close_at(manager, id, sunday(time)) fails e and e.message.contains(why)
    }

    for time in ["18:00", "17:30"] { close_at(manager, id, sunday(time)) }
    expect edit_game(manager, id, details => details.kickoff = sunday("17:00")) fails e
      and e.message.contains("later than the kickoff")

    claim_all(new_customer("ann"), id, [1])
    lock_grid(manager, id)
    expect close_at(manager, id, each(none, some(sunday("17:00")))) fails e
      and e.message.contains("The grid is locked")
    edit_game(manager, id, details => details.kickoff = sunday("17:00"))
  })
}

test "from the closing time, no square changes and the terms are fixed" {
  on_sunday("17:29", manager => {
    (id, di, (sam, _)) =
      (game_closing_at(manager, "17:30"), new_customer("di"), invited("sam", :staff))
    wait_until(sunday("17:30") - 1s)
    claim_all(di, id, [4])
    wait_until(sunday("17:30"))
    expect claim_all(di, id, [5]) fails e and e.message.contains("Claims have closed")
    expect sam.send(Server.squares.claim_for(id, 5, id_of(di))) fails e
      and e.message.contains("Claims have closed")
    for caller in [copy di, sam] {
      expect caller.send(Server.squares.free(id, 4, id_of(di))) fails e
        and e.message.contains("Claims have closed")
    }

    expect close_at(manager, id, sunday("17:45")) fails e and e.kind is :invalid
    expect edit_game(manager, id, details => details.prizes.first = "Gum") fails e
      and e.kind is :invalid
    expect delete_game(manager, id) fails e and e.message.contains("can't be deleted")
    edit_game(manager, id, details => details.title = "The replay")
    expect owners(di, id) == ["4 di"]
  })
}

test "a grid that closed with no claims can still be edited or deleted" {
  on_sunday("17:29", manager => {
    (id, ann) = (game_closing_at(manager, "17:30"), new_customer("ann"))
    wait_until(sunday("17:31"))
    edit_game(manager, id, details => details.prizes.first = "Gum")
    expect claim_all(ann, id, [1]) fails e and e.message.contains("Claims have closed")
    delete_game(manager, id)
  })
}

fn log_of(viewer: TestClient, id: Str) -> List<(Event, Text?)> {
  viewer.send(Server.board.log(id, none)).map(line => (line.event, line.staff))
}

test "the grid locks itself, and the log says so and names nobody" with test_tabs {
  on_sunday("17:29", manager => {
    (id, ann) = (game_closing_at(manager, "17:30"), new_customer("ann"))
    claim_all(ann, id, [1])
    wait_until(sunday("17:30") - 1s)
    expect draw_of(ann, id) is none
    wait_until(sunday("17:31"))
    expect draw_of(ann, id) is not none
    tab = each(manager, ann).open_tab("/games/{id}")
    expect tab.texts(css(".score-log .event")) == ["The grid locked itself and drew its digits"]
    expect tab.texts(css(".score-log small")) == ["Mar 7, 2027, 5:30 PM"]
  })
}

test "a grid whose time came while the server was down locks when it's back, and just once" {
  on_sunday("16:00", manager => {
    (ids, ann) = (List.filled_by(3, _ => game_closing_at(manager, "17:30")), new_customer("ann"))
    for id in ids { claim_all(ann, id, [1]) }
    since = checkpoint()
    lock_grid(manager, ids[0])
    by_hand = draw_of(ann, ids[0])
    wait_until(sunday("16:30"))
    expect since.outgoing_calls("MAIL").size == 1
    close_at(manager, ids[1], none)
    wait_until(sunday("17:00"))
    send_sigterm()
    wait_until(sunday("19:00"))
    start([])

    expect claim_all(ann, ids[2], [2]) fails e and e.message.contains("Claims have closed")
    claim_all(ann, ids[1], [2])
    wait_until(sunday("19:01"))
    draws = ids.map(id => draw_of(ann, id))
    expect draws[0] == by_hand and draws[1] is none and draws[2] is not none

    start([])
    wait(1m)
    expect ids.map(id => draw_of(ann, id)) == draws
    expect log_of(ann, ids[0]) == [(:locked, some("Counter manager"))]
    expect log_of(ann, ids[2]) == [(:locked_itself, none)]
    mails = since.outgoing_calls("MAIL")
    expect ids.map(id => mails.count(mail => mail.body.contains(id))) == [1, 0, 1]
  })
}

test "a grid with no claims doesn't lock, and moving or removing its time opens it again" {
  on_sunday("17:29", manager => {
    (id, ann) = (game_closing_at(manager, "17:30"), new_customer("ann"))
    since = checkpoint()
    wait_until(sunday("17:35"))
    expect draw_of(ann, id) is none and since.outgoing_calls("MAIL").is_empty()
    expect claim_all(ann, id, [1]) fails e and e.message.contains("Claims have closed")

    later = each(some(sunday("17:50")), none)
    close_at(manager, id, later)
    claim_all(ann, id, [1])
    wait_until(sunday("17:51"))
    expect (draw_of(ann, id) is none) == (later is none)
  })
}

test "a claim, a lock by hand and the closing time all at once make one draw" {
  on_sunday("17:29", manager => {
    (id, ann) = (new_game(manager), new_customer("ann"))
    claim_all(ann, id, [1])
    closing_time = server_time() + 2s
    close_at(manager, id, closing_time)
    racers = [(copy manager, lock_call(manager, id)), (copy ann, Server.squares.claim_own(id, 2))]
    simulate(only: [], () => {
      wait_until(closing_time - Duration.from_ms(Sim.below(3)))
      replies = tasks.map_index(2, i => racers[i].0.post_call(racers[i].1))
      wait(2s)
      expect owners(ann, id).has("2 ann") != replies[1].contains("Claims have closed")
      expect log_of(ann, id).size == 1
    })
  })
}
