import tasks
import server/scenarios { TestClient, kill, start }
import ./main { play }
import ./scoring
import ./helpers/accounts { invited, new_customer, signed_in }
import ./helpers/grids { claim_all, lock_grid, new_game }
import ./helpers/scores { correct_to, finish_quarter, score, seen_score, totals }

with scenarios

// Returns the manager, Ann, and a locked game in which she has square 7.
fn locked_game() -> (TestClient, TestClient, Text) {
  (manager, ann) = (signed_in("manager"), new_customer("ann"))
  id = new_game(manager)
  claim_all(ann, id, [7])
  lock_grid(manager, id)
  (manager, ann, id)
}

test "staff score a whole game, which lasts through a restart and then takes no more points" {
  play(() => {
    ((_, ann, id), (sam, _)) = (locked_game(), invited("sam", :staff))
    score(sam, id, :home, 7)
    finish_quarter(sam, id)
    score(sam, id, :away, 3)
    for _ in 0..2 { finish_quarter(sam, id) }
    score(sam, id, :home, 6)
    finish_quarter(sam, id)
    kill()
    start([])
    expect totals(ann, id) == "0-7 3-7 3-7 3-13"
    expect score(sam, id, :home, 1) fails e and e.message.contains("The game is over.")
    expect finish_quarter(sam, id) fails e and e.message.contains("The game is over.")
  })
}

test "a customer can't touch the score, and there's none before the lock" {
  play(() => {
    (manager, ann, id) = locked_game()
    finish_quarter(manager, id)
    expect score(ann, id, :home, 3) fails e and e.kind is :forbidden
    expect finish_quarter(ann, id) fails e and e.kind is :forbidden
    expect correct_to(ann, id, [(0, 0), (3, 0)]) fails e and e.kind is :forbidden
    expect ann.send(Server.scoring.reopen_quarter(seen_score(ann, id))) fails e
      and e.kind is :forbidden
    expect score(manager, new_game(manager), :home, 3) fails e
      and e.message.contains("lock the grid")
  })
}

test "a touchdown or a quarter's end that two people enter at once counts once" {
  play(() => {
    (manager, ann, id) = locked_game()
    staff = [manager, invited("sam", :staff).0]
    touchdown = Server.scoring.add_points(seen_score(ann, id), :home, 7)
    simulate(only: [], () => {
      replies = tasks.map_index(2, i => staff[i].post_call(touchdown))
      expect replies.count(reply => reply.contains("The score has changed")) == 1

      ending = Server.scoring.end_quarter(seen_score(ann, id))
      _ = tasks.map_index(2, i => staff[i].post_call(ending))
      expect totals(ann, id) == "0-7 0-7"
    })
  })
}

test "a correction can change any quarter, but can't make a total fall or add a quarter" {
  play(() => {
    (manager, ann, id) = locked_game()
    score(manager, id, :home, 7)
    finish_quarter(manager, id)
    expect correct_to(manager, id, [(0, 7), (0, 6)]) fails e and e.message.contains("can't fall")
    expect correct_to(manager, id, [(3, 7), (0, 7)]) fails e and e.message.contains("can't fall")
    expect correct_to(manager, id, [(0, 7), (0, 7), (0, 7)]) fails e
      and e.message.contains("one score")
    saved = by_quarter(seen_score(ann, id).value.sheet.scores)
    expect manager.send(Server.scoring.correct(id, Edit.of(saved, saved.reversed()))) fails e
      and e.message.contains("one score")
    correct_to(manager, id, [(0, 6), (999, 6)])
    expect score(manager, id, :away, 1) fails e and e.message == "A score can't go over 999."
    expect totals(ann, id) == "0-6 999-6"
  })
}

test "a quarter that was ended too soon is reopened with the points entered since" {
  play(() => {
    (manager, ann, id) = locked_game()
    finish_quarter(manager, id)
    score(manager, id, :away, 3)
    manager.send(Server.scoring.reopen_quarter(seen_score(ann, id)))
    expect totals(ann, id) == "3-0"
    expect manager.send(Server.scoring.reopen_quarter(seen_score(ann, id))) fails e
      and e.message == "No quarter has ended yet."
  })
}

test "each quarter can be reopened in turn, and those before it end as they did" {
  play(() => {
    (manager, ann, id) = locked_game()
    for points in [3, 7, 2, 6] {
      score(manager, id, :away, points)
      score(manager, id, :home, 1)
      finish_quarter(manager, id)
    }

    for left in ["3-1 10-2 12-3 18-4", "3-1 10-2 18-4", "3-1 18-4", "18-4"] {
      manager.send(Server.scoring.reopen_quarter(seen_score(ann, id)))
      expect totals(ann, id) == left and not seen_score(ann, id).value.sheet.is_final
    }
  })
}
