// Undoing a handover, and the record of that.
import tasks
import test_tabs { css }
import server/scenarios { TestClient, kill, start, wait }
import ../../share/grid { Square }
import ../main { play }
import ../payouts { Win }
import ../people
import ../prizes
import ../helpers/accounts { id_of, invited, take_name }
import ../helpers/handovers { first_prize, hand_over_call, undo_call }
import ../helpers/shop { Shop, anns_row, bos_row, empty_row, shop_with_rows }

with scenarios, test_tabs

// The first quarter is unclaimed and Bo wins the second, so Sam hands him Tape and Wrench.
fn handed_to_bo() -> Shop {
  shop = shop_with_rows()
  shop.play_quarters([empty_row, bos_row])
  shop.sam.send(hand_over_call(shop.bo))
  shop
}

test "staff can't undo a handover, and are told that a manager has to" {
  play(() => {
    shop = handed_to_bo()
    expect shop.sam.send(undo_call(shop.bo)) fails e and e.kind is :forbidden
    expect first_prize(shop.bo).receipt is not none and listed(shop.sam).is_empty()
    expect shop.sam.open_tab("/prize-desk").count(css("tbody button")) == 0

    till = shop.sam.open_tab("/games/{shop.game_id}")
    till.click("Correct the score")
    till.type("Packers, Q1", "{shop.draw().away[0]}")
    till.click("Save")
    expect till.has_text(css("dialog"), "A manager has to undo the handover")
  })
}

fn listed(staff: TestClient) -> List<Text> {
  staff.send(Server.prizes.undoings()).map(it => {
    "Q{it.undone.quarter} {it.winner.name} {it.undone.prizes.join("+")} {it.staff.email} {it.manager.email}"
  })
}

const bos_entry = "Q2 bo Tape+Wrench sam@example.com manager@example.com"

test "the desk still shows an undoing once the prize has been handed over again" {
  play(() => {
    shop = handed_to_bo()
    till = shop.sam.open_tab("/prize-desk")
    expect till.is_visible("No handover has been undone.")
    wait(1h)
    undoing = undo_call(shop.bo)
    for _ in 0..2 { shop.manager.send(undoing) }
    wait(25h)
    till.click("Hand over Tape and Wrench to bo")
    till.click("Hand it over")
    expect till.is_visible("sam · Mar 2, 2027")
    expect till.texts(css(".undone td")) == [
      "bo bo@example.com",
      "Tape and Wrench",
      "Packers at Bears, Q2 Mar 7, 2027",
      "sam sam@example.com Mar 1, 2027, 9:00 AM",
      "Counter manager manager@example.com Mar 1, 2027, 10:00 AM",
    ]

    // By now that undo is for an earlier handover.
    expect shop.manager.send(undoing) fails e and e.message.contains("handed over again")
    expect listed(shop.sam) == [bos_entry]
  })
}

test "undoings outlast a correction that takes the win away or moves it, and a restart" {
  play(() => {
    shop = handed_to_bo()
    shop.manager.send(undo_call(shop.bo))
    wait(1h)
    shop.sam.send(hand_over_call(shop.bo))
    shop.manager.send(undo_call(shop.bo))
    (first, second, winners): (Square, Square, List<Text>) = each(
      (empty_row, empty_row, []),
      (empty_row, anns_row, ["ann"]),
      (anns_row, bos_row, ["ann", "bo"]),
    )
    shop.land_on([first, second, second])
    kill()
    start([])
    expect shop.sam.send(Server.prizes.desk()).map(it => it.winner) == winners
    expect listed(shop.sam) == [bos_entry, bos_entry]
    expect shop.sam.open_tab("/prize-desk").texts(css(".undone td:last-child small:last-child"))
      == ["Mar 1, 2027, 10:00 AM", "Mar 1, 2027, 9:00 AM"]
    expect listed(shop.bo) fails e and e.kind is :forbidden
  })
}

test "an entry has what was handed over, whatever the undo says was won" {
  play(() => {
    shop = handed_to_bo()
    prize = first_prize(shop.bo)
    false_win = Win { ..prize.win, winner_id: id_of(shop.ann), first_prize: 2 }
    shop.manager.send(Server.prizes.undo_handover(false_win, prize.receipt?.at else never))
    expect listed(shop.sam) == [bos_entry]
  })
}

test "an entry keeps everyone's address, whatever becomes of their names and accounts" {
  play(() => {
    shop = handed_to_bo()
    shop.manager.send(undo_call(shop.bo))
    for person in [copy shop.sam, copy shop.bo] {
      take_name(person, "Counter manager")
      shop.manager.send(Server.people.set_disabled(id_of(person), true))
    }

    expect shop.manager.open_tab("/prize-desk").texts(css(".undone .email"))
      == ["bo@example.com", "sam@example.com", "manager@example.com"]
  })
}

test "two managers who undo one handover at once leave one entry" {
  play(() => {
    shop = handed_to_bo()
    (managers, undoing) = ([copy shop.manager, invited("max", :manager).0], undo_call(shop.bo))
    simulate(only: [], () => {
      replies = tasks.map_index(2, i => managers[i].post_call(undoing))
      expect replies.all(reply => reply.status() == 200) and listed(shop.sam).size == 1
    })
  })
}
