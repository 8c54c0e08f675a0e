import calls { Edit }
import tasks
import server/scenarios { wait }
import ../share/scoresheet { Score }
import ./board { row_game }
import ./main { play }
import ./people
import ./prizes
import ./scoring
import ./helpers/accounts { id_of, invited }
import ./helpers/handovers { first_prize, hand_over_call, undo_call }
import ./helpers/scores { correct_call, correct_to, seen_score }

with scenarios

test "a customer sees only their own prizes, and can't mark one as handed over" {
  play(() => {
    game = row_game()
    game.play_out(["ann", "nobody", "bo"])
    expect game.ann.send(Server.prizes.own()).map(it => it.prizes) == [["Tape"]]
    expect game.bo.send(Server.prizes.own()).map(it => it.prizes) == [["Wrench", "Cutter"]]
    expect game.ann.send(Server.prizes.desk()) fails e and e.kind is :forbidden
    expect game.ann.send(hand_over_call(game.ann)) fails e and e.kind is :forbidden
    game.manager.send(hand_over_call(game.ann))
    expect game.ann.send(undo_call(game.ann)) fails e and e.kind is :forbidden
  })
}

test "of two staff who hand over one prize at once, the second is stopped" {
  play(() => {
    game = row_game()
    game.play_out(["ann"])
    (staff, call) = ([copy game.manager, invited("sam", :staff).0], hand_over_call(game.ann))
    simulate(only: [], () => {
      replies = tasks.map_index(2, i => staff[i].post_call(call))
      expect replies.count(reply => reply.contains("has already handed that over")) == 1
    })
  })
}

test "of a handover and a correction that would move it, sent at once, just one is saved" {
  play(() => {
    game = row_game()
    game.play_out(["ann"])
    (sam, handing_over) = (invited("sam", :staff).0, hand_over_call(game.ann))
    to_bo = Score { away: game.draw.away[1], home: 0 }
    correcting = correct_call(sam, game.id, [to_bo, to_bo])
    simulate(only: [], () => {
      replies = tasks.map_index(2, i => {
        if i == 0 { game.manager.post_call(handing_over) } else { sam.post_call(correcting) }
      })

      expect replies.count(reply => reply.status() == 200) == 1
      desk = sam.send(Server.prizes.desk()).map(it => (it.winner, it.prize.receipt is not none))
      expect desk == if replies[0].status() == 200 { [("ann", true)] } else { [("bo", false)] }
    })
  })
}

test "a customer who is disabled, made staff or given another's name still wins with their squares" {
  play(() => {
    game = row_game()
    ann_id = id_of(game.ann)
    match each("disabled", "staff", "renamed") {
      "disabled" => game.manager.send(Server.people.set_disabled(ann_id, true))
      "staff" => game.manager.send(Server.people.set_role(ann_id, :staff))
      else => _ = game.manager.send(Server.people.rename(ann_id, Edit.of("ann", "bo")))
    }

    game.play_out(["ann"])
    [entry] = game.manager.send(Server.prizes.desk()) else never
    expect entry.email == "ann@example.com" and game.bo.send(Server.prizes.own()).is_empty()
    game.manager.send(Server.prizes.hand_over(Seen.of(entry.prize.win)))
  })
}

test "a prize isn't handed over from a screen that a correction has outdated" {
  play(() => {
    game = row_game()
    game.play_out(["nobody", "ann"])
    late_call = hand_over_call(game.ann)
    (first, second) = each(("nobody", "bo"), ("nobody", "nobody"), ("bo", "ann"))
    game.land_on([first, second, second])
    expect game.manager.send(late_call) fails e and e.message.contains("The score has been changed")
  })
}

test "no correction moves a prize that's been handed over, until that's undone" {
  play(() => {
    game = row_game()
    game.play_out(["nobody", "ann"])
    game.manager.send(hand_over_call(game.ann))
    refusal = "The 2nd quarter's prize has been handed to ann"
    expect game.land_on(["nobody", "bo", "bo"]) fails e and e.message.contains(refusal)
    expect game.land_on(["bo", "ann", "ann"]) fails e and e.message.contains(refusal)
    reopening = Server.scoring.reopen_quarter(seen_score(game.ann, game.id))
    expect game.manager.send(reopening) fails e and e.message.contains(refusal)

    game.land_on(["nobody", "ann", "bo"])
    game.manager.send(undo_call(game.ann))
    game.land_on(["nobody", "bo", "bo"])
    expect game.ann.send(Server.prizes.own()).is_empty()
  })
}

test "quarters up to a handover can still be corrected, if that leaves its win as it was" {
  play(() => {
    game = row_game()
    game.play_out(["nobody", "ann"])
    game.manager.send(hand_over_call(game.ann))
    collected = first_prize(game.ann)

    // These are another unclaimed square, and then another of Ann's.
    (unclaimed, anns) = (game.draw.away[5], 30 + game.draw.away[0])
    correct_to(game.manager, game.id, [(unclaimed, 3), (anns, 7), (anns, 7)])
    expect game.ann.send(Server.prizes.own()) == [collected]
  })
}

test "an old screen can't undo a newer handover" {
  play(() => {
    game = row_game()
    game.play_out(["ann"])
    game.manager.send(hand_over_call(game.ann))
    undoing = undo_call(game.ann)
    game.manager.send(undoing)
    wait(1m)
    game.manager.send(hand_over_call(game.ann))
    expect game.manager.send(undoing) fails e and e.message.contains("handed over again")
  })
}

// The proofs don't say that a win is listed only once, or whose name and address go with it.
test "the desk and each winner list each win once, whichever quarters go unclaimed" {
  play(() => {
    game = row_game()
    game.play_out(["ann", "ann", "ann", "ann"])
    for claimed in 0..16 {
      var rows = List<Text>(), pot = List<Text>(), due = List<Text>()
      for i, prize in ["Tape", "Wrench", "Cutter", "Torch"] {
        pot.push(prize)
        name = if (claimed >> i) % 2 == 0 { "nobody" } else if i == 2 { "bo" } else { "ann" }
        rows.push(name)
        if name == "nobody" { continue }
        due.push("{name} {name}@example.com {pot.join("+")}")
        pot.clear()
      }

      game.land_on(rows.map(row => row[..]))
      desk = game.manager.send(Server.prizes.desk())
      expect desk.map(it => "{it.winner} {it.email} {it.prize.prizes.join("+")}") == due
      for (name, winner) in [("ann", copy game.ann), ("bo", copy game.bo)] {
        expect winner.send(Server.prizes.own())
          == desk.filter(it => it.winner == name).map(it => it.prize)
      }
    }
  })
}
