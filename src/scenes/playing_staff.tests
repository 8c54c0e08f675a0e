// Customers who are made staff while they hold squares.
import tasks
import test_tabs { css }
import server/scenarios
import ../board
import ../main { play }
import ../people
import ../scoring
import ../squares
import ../helpers/accounts { id_of, new_customer, signed_in }
import ../helpers/grids { claim_all, lock_grid, new_game }
import ../helpers/handovers { first_prize, hand_over_call, undo_call }
import ../helpers/scores { finish_quarter, land_on, score, seen_score, totals }
import ../helpers/shop { Shop, new_shop }

with scenarios, test_tabs

// Ann has square 1 and Bo has square 2. The grid is locked, and Ann is made staff.
fn shop_with_ann_on_staff() -> Shop {
  shop = new_shop()
  claim_all(shop.ann, shop.game_id, [1])
  claim_all(shop.bo, shop.game_id, [2])
  shop.lock()
  shop.manager.send(Server.people.set_role(id_of(shop.ann), :staff))
  shop
}

const reason = "You have a square in this game"

test "a player who is made staff can't pick the winning score, or hand themselves the prize" {
  play(() => {
    shop = shop_with_ann_on_staff()
    expect score(shop.ann, shop.game_id, :home, 3) fails e and e.message.contains(reason)
    expect land_on(shop.ann, shop.game_id, [1]) fails e and e.message.contains(reason)
    expect finish_quarter(shop.ann, shop.game_id) fails e and e.message.contains(reason)
    expect shop.bo.send(Server.board.log(shop.game_id, none)).map(line => line.event) == [:locked]
    tab = shop.ann.open_tab("/games/{shop.game_id}")
    expect tab.count(css(".score-pad button")) == 0 and tab.has_text(css("main"), reason)

    shop.play_quarters([1])
    expect first_prize(shop.ann).prizes == ["Tape"]
    reopening = Server.scoring.reopen_quarter(seen_score(shop.ann, shop.game_id))
    expect shop.ann.send(reopening) fails e and e.message.contains(reason)
    expect shop.ann.send(hand_over_call(shop.ann)) fails e and e.message.contains(reason)
    shop.sam.send(hand_over_call(shop.ann))
    expect first_prize(shop.ann).receipt?.staff == "sam"
  })
}

test "a player can't hand over another's prize, or undo as a manager, but works other games" {
  play(() => {
    shop = shop_with_ann_on_staff()
    shop.play_quarters([1, 2])
    shop.sam.send(hand_over_call(shop.ann))
    expect first_prize(shop.bo).prizes == ["Wrench"]
    expect shop.ann.send(hand_over_call(shop.bo)) fails e and e.message.contains(reason)
    shop.manager.send(Server.people.set_role(id_of(shop.ann), :manager))
    expect shop.ann.send(undo_call(shop.ann)) fails e and e.message.contains(reason)

    other = new_game(shop.manager)
    claim_all(shop.bo, other, [1])
    lock_grid(shop.manager, other)
    shop.ann.open_tab("/games/{other}").click("Bears +7")
    expect totals(shop.bo, other) == "0-7"
  })
}

test "someone whose square was freed before the lock works that game as usual" {
  play(() => {
    (manager, di, bo) = (signed_in("manager"), new_customer("di"), new_customer("bo"))
    id = new_game(manager)
    claim_all(di, id, [5])
    claim_all(bo, id, [2])
    manager.send(Server.people.set_role(id_of(di), :staff))
    each(copy di, copy manager).send(Server.squares.free(id, 5, id_of(di)))
    lock_grid(manager, id)
    score(di, id, :home, 3)
    expect totals(bo, id) == "0-3"
  })
}

test "a player is still kept out once the game is over, and the board and the desk say why" {
  play(() => {
    shop = shop_with_ann_on_staff()
    shop.manager.send(Server.people.set_role(id_of(shop.ann), each(:staff, :manager)))
    shop.play_quarters([1, 2, 3, 3])
    shop.sam.send(hand_over_call(shop.ann))
    expect land_on(shop.ann, shop.game_id, [1, 2, 1, 1]) fails e and e.message.contains(reason)
    reopening = Server.scoring.reopen_quarter(seen_score(shop.ann, shop.game_id))
    expect shop.ann.send(reopening) fails e and e.message.contains(reason)
    tab = shop.ann.open_tab("/games/{shop.game_id}")
    expect tab.count(css(".score-pad button")) == 0 and tab.has_text(css("main"), reason)
    expect not shop.bo.open_tab("/games/{shop.game_id}").has_text(css("main"), reason)

    // Bo also wins a quarter of a game that she isn't in.
    other = Shop { ..shop, game_id: new_game(shop.manager) }
    claim_all(shop.bo, other.game_id, [2])
    other.lock()
    other.play_quarters([3, 2])
    tab.click("Prize desk")
    expect tab.texts(css("tbody tr:has(strong)")).map(row => row.contains(reason))
      == [false, true, true]
    expect tab.count(css("tbody button")) == 1
    tab.click("Hand over Tape and Wrench to bo")
    tab.click("Hand it over")
    expect first_prize(shop.bo).receipt?.staff == "ann"
  })
}

test "a player who is made staff just as they send a score is refused either way" {
  play(() => {
    shop = shop_with_ann_on_staff()
    promoting = Server.people.set_role(id_of(shop.bo), :staff)
    scoring_call = Server.scoring.add_points(seen_score(shop.bo, shop.game_id), :home, 3)
    simulate(only: [], () => {
      replies = tasks.map_index(2, i => {
        if i == 0 { shop.manager.post_call(promoting) } else { shop.bo.post_call(scoring_call) }
      })

      expect replies.map(reply => reply.status()) == [200, 403]
      expect totals(shop.ann, shop.game_id) == "0-0"
    })
  })
}
