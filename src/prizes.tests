import tasks
import server/scenarios { TestClient, wait }
import ./board { RowGame, row_game }
import ./main { play }
import ./people { invited }
import ./prizes
import ./scoring { seen_score }

with scenarios

pub fn first_prize(winner: TestClient) -> WonPrize { copy winner.send(Server.prizes.own())[0] }

pub fn hand_over_call(winner: TestClient) -> calls.ExportCall<()> {
  Server.prizes.hand_over(Seen.of(first_prize(winner).win))
}

fn undo_call(winner: TestClient) -> calls.ExportCall<()> {
  prize = first_prize(winner)
  Server.prizes.undo_handover(prize.win, prize.receipt?.at else never)
}

test "a customer sees only their own prizes, and can't mark one as handed over" {
  play(() => {
    game = row_game()
    game.play_out(["ann", "nobody", "bo"])
    expect game.ann.send(Server.prizes.own()).map(it => it.prizes) == [["Tape"]]
    expect game.bo.send(Server.prizes.own()).map(it => it.prizes) == [["Wrench", "Cutter"]]
    expect game.ann.send(Server.prizes.desk()) fails e and e.kind is :forbidden
    expect game.ann.send(hand_over_call(game.ann)) fails e and e.kind is :forbidden
    game.manager.send(hand_over_call(game.ann))
    expect game.ann.send(undo_call(game.ann)) fails e and e.kind is :forbidden
  })
}

test "of two staff who hand over one prize at once, the second is stopped" {
  play(() => {
    game = row_game()
    game.play_out(["ann"])
    (staff, call) = ([copy game.manager, invited("sam", :staff).0], hand_over_call(game.ann))
    simulate(only: [], () => {
      replies = tasks.map_index(2, i => staff[i].post_call(call))
      expect replies.count(reply => reply.contains("has already handed that over")) == 1
    })
  })
}

test "a prize isn't handed over from a screen that a correction has outdated" {
  play(() => {
    game = row_game()
    game.play_out(["nobody", "ann"])
    late_call = hand_over_call(game.ann)
    (first, second) = each(("nobody", "bo"), ("nobody", "nobody"), ("bo", "ann"))
    game.land_on([first, second, second])
    expect game.manager.send(late_call) fails e and e.message.contains("The score has been changed")
  })
}

test "no correction moves a prize that's been handed over, until that's undone" {
  play(() => {
    game = row_game()
    game.play_out(["nobody", "ann"])
    game.manager.send(hand_over_call(game.ann))
    refusal = "The 2nd quarter's prize has been handed to ann"
    expect game.land_on(["nobody", "bo", "bo"]) fails e and e.message.contains(refusal)
    expect game.land_on(["bo", "ann", "ann"]) fails e and e.message.contains(refusal)
    reopening = Server.scoring.reopen_quarter(seen_score(game.ann, game.id))
    expect game.manager.send(reopening) fails e and e.message.contains(refusal)

    game.land_on(["nobody", "ann", "bo"])
    game.manager.send(undo_call(game.ann))
    game.land_on(["nobody", "bo", "bo"])
    expect game.ann.send(Server.prizes.own()).is_empty()
  })
}

test "an old screen can't undo a newer handover" {
  play(() => {
    game = row_game()
    game.play_out(["ann"])
    game.manager.send(hand_over_call(game.ann))
    undoing = undo_call(game.ann)
    game.manager.send(undoing)
    wait(1m)
    game.manager.send(hand_over_call(game.ann))
    expect game.manager.send(undoing) fails e and e.message.contains("handed over again")
  })
}
