// Undoing a handover, and the record of that.
import test_tabs { css }
import server/scenarios { TestClient, wait }
import ../board { RowGame, row_game }
import ../main { play }
import ../people { invited }
import ../prizes { first_prize, hand_over_call, undo_call }

with scenarios, test_tabs

// The first quarter is unclaimed and Bo wins the second, so Sam hands him Tape and Wrench.
fn handed_to_bo() -> (RowGame, TestClient) {
  (game, (sam, _)) = (row_game(), invited("sam", :staff))
  game.play_out(["nobody", "bo"])
  sam.send(hand_over_call(game.bo))
  (game, sam)
}

test "staff can't undo a handover, and are told that a manager has to" {
  play(() => {
    (game, sam) = handed_to_bo()
    expect sam.send(undo_call(game.bo)) fails e and e.kind is :forbidden
    expect first_prize(game.bo).receipt is not none
    expect sam.open_tab("/prize-desk").count(css("tbody button")) == 0

    till = sam.open_tab("/games/{game.id}")
    till.click("Correct the score")
    till.type("Packers, Q1", "{game.draw.away[0]}")
    till.click("Save")
    expect till.has_text(css("dialog"), "A manager has to undo the handover")
  })
}

test "the desk still shows an undoing once the prize has been handed over again" {
  play(() => {
    (game, sam) = handed_to_bo()
    wait(1h)
    game.manager.send(undo_call(game.bo))
    sam.send(hand_over_call(game.bo))
    expect sam.open_tab("/prize-desk").has_text(css("main"), "manager@example.com")
  })
}
