// Customers who are made staff while they hold squares.
import tasks
import test_tabs { css }
import server/scenarios { TestClient }
import ../../share/grid { Square }
import ../board
import ../main { play }
import ../people
import ../scoring
import ../squares
import ../helpers/accounts { id_of, invited, new_customer, signed_in }
import ../helpers/grids { claim_all, draw_of, lock_grid, new_game }
import ../helpers/handovers { first_prize, hand_over_call, undo_call }
import ../helpers/scores { correct_to, finish_quarter, score, seen_score, totals }

with scenarios, test_tabs

data Shop { id: Text, manager: TestClient, sam: TestClient, ann: TestClient, bo: TestClient }

// Ann has square 1 and Bo has square 2. The grid is locked, and Ann is made staff.
fn shop() -> Shop {
  (manager, ann, bo) = (signed_in("manager"), new_customer("ann"), new_customer("bo"))
  id = new_game(manager)
  claim_all(ann, id, [1])
  claim_all(bo, id, [2])
  lock_grid(manager, id)
  manager.send(Server.people.set_role(id_of(ann), :staff))
  Shop { id, manager, sam: invited("sam", :staff).0, ann, bo }
}

// Gives each quarter a score that picks that square of the top row.
fn Shop.correct(self, staff: TestClient, squares: [Square]) {
  drawn = draw_of(staff, @id) else never
  scores =
    List.filled_by(squares.size, i => (Int(drawn.away[0]), 10 * i + drawn.home[squares[i] - 1]))
  correct_to(staff, @id, scores)
}

fn Shop.play_out(self, squares: [Square]) {
  for i in 0..squares.size {
    @correct(@sam, squares[..i + 1])
    finish_quarter(@sam, @id)
  }
}

const reason = "You have a square in this game"

test "a player who is made staff can't pick the winning score, or hand themselves the prize" {
  play(() => {
    game = shop()
    expect score(game.ann, game.id, :home, 3) fails e and e.message.contains(reason)
    expect game.correct(game.ann, [1]) fails e and e.message.contains(reason)
    expect finish_quarter(game.ann, game.id) fails e and e.message.contains(reason)
    expect game.bo.send(Server.board.log(game.id, none)).map(line => line.event) == [:locked]
    tab = game.ann.open_tab("/games/{game.id}")
    expect tab.count(css(".score-pad button")) == 0 and tab.has_text(css("main"), reason)

    game.play_out([1])
    expect first_prize(game.ann).prizes == ["Tape"]
    reopening = Server.scoring.reopen_quarter(seen_score(game.ann, game.id))
    expect game.ann.send(reopening) fails e and e.message.contains(reason)
    expect game.ann.send(hand_over_call(game.ann)) fails e and e.message.contains(reason)
    game.sam.send(hand_over_call(game.ann))
    expect first_prize(game.ann).receipt?.staff == "sam"
  })
}

test "a player can't hand over another's prize, or undo as a manager, but works other games" {
  play(() => {
    game = shop()
    game.play_out([1, 2])
    game.sam.send(hand_over_call(game.ann))
    expect first_prize(game.bo).prizes == ["Wrench"]
    expect game.ann.send(hand_over_call(game.bo)) fails e and e.message.contains(reason)
    game.manager.send(Server.people.set_role(id_of(game.ann), :manager))
    expect game.ann.send(undo_call(game.ann)) fails e and e.message.contains(reason)

    other = new_game(game.manager)
    claim_all(game.bo, other, [1])
    lock_grid(game.manager, other)
    game.ann.open_tab("/games/{other}").click("Bears +7")
    expect totals(game.bo, other) == "0-7"
  })
}

test "someone whose square was freed before the lock works that game as usual" {
  play(() => {
    (manager, di, bo) = (signed_in("manager"), new_customer("di"), new_customer("bo"))
    id = new_game(manager)
    claim_all(di, id, [5])
    claim_all(bo, id, [2])
    manager.send(Server.people.set_role(id_of(di), :staff))
    each(copy di, copy manager).send(Server.squares.free(id, 5, id_of(di)))
    lock_grid(manager, id)
    score(di, id, :home, 3)
    expect totals(bo, id) == "0-3"
  })
}

test "a player is still kept out once the game is over, and the board and the desk say why" {
  play(() => {
    game = shop()
    game.manager.send(Server.people.set_role(id_of(game.ann), each(:staff, :manager)))
    game.play_out([1, 2, 3, 3])
    game.sam.send(hand_over_call(game.ann))
    expect game.correct(game.ann, [1, 2, 1, 1]) fails e and e.message.contains(reason)
    reopening = Server.scoring.reopen_quarter(seen_score(game.ann, game.id))
    expect game.ann.send(reopening) fails e and e.message.contains(reason)
    tab = game.ann.open_tab("/games/{game.id}")
    expect tab.count(css(".score-pad button")) == 0 and tab.has_text(css("main"), reason)
    expect not game.bo.open_tab("/games/{game.id}").has_text(css("main"), reason)

    // Bo also wins a quarter of a game that she isn't in.
    other = Shop { ..game, id: new_game(game.manager) }
    claim_all(game.bo, other.id, [2])
    lock_grid(game.manager, other.id)
    other.play_out([3, 2])
    tab.click("Prize desk")
    expect tab.texts(css("tbody tr:has(strong)")).map(row => row.contains(reason))
      == [false, true, true]
    expect tab.count(css("tbody button")) == 1
    tab.click("Hand over Tape and Wrench to bo")
    tab.click("Hand it over")
    expect first_prize(game.bo).receipt?.staff == "ann"
  })
}

test "a player who is made staff just as they send a score is refused either way" {
  play(() => {
    game = shop()
    promoting = Server.people.set_role(id_of(game.bo), :staff)
    scoring_call = Server.scoring.add_points(seen_score(game.bo, game.id), :home, 3)
    simulate(only: [], () => {
      replies = tasks.map_index(2, i => {
        if i == 0 { game.manager.post_call(promoting) } else { game.bo.post_call(scoring_call) }
      })

      expect replies.map(reply => reply.status()) == [200, 403]
      expect totals(game.ann, game.id) == "0-0"
    })
  })
}
