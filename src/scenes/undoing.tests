// Undoing a handover, and the record of that.
import tasks
import test_tabs { css }
import server/scenarios { TestClient, kill, start, wait }
import ../board { RowGame, row_game }
import ../main { play }
import ../payouts { Win }
import ../people
import ../prizes
import ../helpers/accounts { id_of, invited, take_name }
import ../helpers/handovers { first_prize, hand_over_call, undo_call }

with scenarios, test_tabs

// The first quarter is unclaimed and Bo wins the second, so Sam hands him Tape and Wrench.
fn handed_to_bo() -> (RowGame, TestClient) {
  (game, (sam, _)) = (row_game(), invited("sam", :staff))
  game.play_out(["nobody", "bo"])
  sam.send(hand_over_call(game.bo))
  (game, sam)
}

test "staff can't undo a handover, and are told that a manager has to" {
  play(() => {
    (game, sam) = handed_to_bo()
    expect sam.send(undo_call(game.bo)) fails e and e.kind is :forbidden
    expect first_prize(game.bo).receipt is not none and listed(sam).is_empty()
    expect sam.open_tab("/prize-desk").count(css("tbody button")) == 0

    till = sam.open_tab("/games/{game.id}")
    till.click("Correct the score")
    till.type("Packers, Q1", "{game.draw.away[0]}")
    till.click("Save")
    expect till.has_text(css("dialog"), "A manager has to undo the handover")
  })
}

fn listed(staff: TestClient) -> List<Text> {
  staff.send(Server.prizes.undoings()).map(it => {
    "Q{it.undone.quarter} {it.winner.name} {it.undone.prizes.join("+")} {it.staff.email} {it.manager.email}"
  })
}

const bos_entry = "Q2 bo Tape+Wrench sam@example.com manager@example.com"

test "the desk still shows an undoing once the prize has been handed over again" {
  play(() => {
    (game, sam) = handed_to_bo()
    till = sam.open_tab("/prize-desk")
    expect till.is_visible("No handover has been undone.")
    wait(1h)
    undoing = undo_call(game.bo)
    for _ in 0..2 { game.manager.send(undoing) }
    wait(25h)
    till.click("Hand over Tape and Wrench to bo")
    till.click("Hand it over")
    expect till.is_visible("sam · Mar 2, 2027")
    expect till.texts(css(".undone td")) == [
      "bo bo@example.com",
      "Tape and Wrench",
      "Packers at Bears, Q2 Mar 7, 2027",
      "sam sam@example.com Mar 1, 2027, 9:00 AM",
      "Counter manager manager@example.com Mar 1, 2027, 10:00 AM",
    ]

    // By now that undo is for an earlier handover.
    expect game.manager.send(undoing) fails e and e.message.contains("handed over again")
    expect listed(sam) == [bos_entry]
  })
}

test "undoings outlast a correction that takes the win away or moves it, and a restart" {
  play(() => {
    (game, sam) = handed_to_bo()
    game.manager.send(undo_call(game.bo))
    wait(1h)
    sam.send(hand_over_call(game.bo))
    game.manager.send(undo_call(game.bo))
    (first, second, winners): (Str, Str, List<Text>) =
      each(("nobody", "nobody", []), ("nobody", "ann", ["ann"]), ("ann", "bo", ["ann", "bo"]))
    game.land_on([first, second, second])
    kill()
    start([])
    expect sam.send(Server.prizes.desk()).map(it => it.winner) == winners
    expect listed(sam) == [bos_entry, bos_entry]
    expect sam.open_tab("/prize-desk").texts(css(".undone td:last-child small:last-child"))
      == ["Mar 1, 2027, 10:00 AM", "Mar 1, 2027, 9:00 AM"]
    expect listed(game.bo) fails e and e.kind is :forbidden
  })
}

test "an entry has what was handed over, whatever the undo says was won" {
  play(() => {
    (game, sam) = handed_to_bo()
    prize = first_prize(game.bo)
    false_win = Win { ..prize.win, winner_id: id_of(game.ann), first_prize: 2 }
    game.manager.send(Server.prizes.undo_handover(false_win, prize.receipt?.at else never))
    expect listed(sam) == [bos_entry]
  })
}

test "an entry keeps everyone's address, whatever becomes of their names and accounts" {
  play(() => {
    (game, sam) = handed_to_bo()
    game.manager.send(undo_call(game.bo))
    for person in [copy sam, copy game.bo] {
      take_name(person, "Counter manager")
      game.manager.send(Server.people.set_disabled(id_of(person), true))
    }

    expect game.manager.open_tab("/prize-desk").texts(css(".undone .email"))
      == ["bo@example.com", "sam@example.com", "manager@example.com"]
  })
}

test "two managers who undo one handover at once leave one entry" {
  play(() => {
    (game, sam) = handed_to_bo()
    (managers, undoing) = ([copy game.manager, invited("max", :manager).0], undo_call(game.bo))
    simulate(only: [], () => {
      replies = tasks.map_index(2, i => managers[i].post_call(undoing))
      expect replies.all(reply => reply.status() == 200) and listed(sam).size == 1
    })
  })
}
