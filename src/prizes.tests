import calls { Edit }
import tasks
import server/scenarios { wait }
import ../share/grid { Square }
import ../share/scoresheet { Score }
import ./main { play }
import ./people
import ./prizes
import ./scoring
import ./helpers/accounts { id_of }
import ./helpers/handovers { first_prize, hand_over_call, undo_call }
import ./helpers/scores { correct_call, correct_to, seen_score }
import ./helpers/shop { anns_row, bos_row, empty_row, shop_with_rows }

with scenarios

test "a customer sees only their own prizes, and can't mark one as handed over" {
  play(() => {
    shop = shop_with_rows()
    shop.play_quarters([anns_row, empty_row, bos_row])
    expect shop.ann.send(Server.prizes.own()).map(it => it.prizes) == [["Tape"]]
    expect shop.bo.send(Server.prizes.own()).map(it => it.prizes) == [["Wrench", "Cutter"]]
    expect shop.ann.send(Server.prizes.desk()) fails e and e.kind is :forbidden
    expect shop.ann.send(hand_over_call(shop.ann)) fails e and e.kind is :forbidden
    shop.manager.send(hand_over_call(shop.ann))
    expect shop.ann.send(undo_call(shop.ann)) fails e and e.kind is :forbidden
  })
}

test "of two staff who hand over one prize at once, the second is stopped" {
  play(() => {
    shop = shop_with_rows()
    shop.play_quarters([anns_row])
    (staff, call) = ([copy shop.manager, copy shop.sam], hand_over_call(shop.ann))
    simulate(only: [], () => {
      replies = tasks.map_index(2, i => staff[i].post_call(call))
      expect replies.count(reply => reply.contains("has already handed that over")) == 1
    })
  })
}

test "of a handover and a correction that would move it, sent at once, just one is saved" {
  play(() => {
    shop = shop_with_rows()
    shop.play_quarters([anns_row])
    (sam, handing_over) = (copy shop.sam, hand_over_call(shop.ann))
    to_bo = Score { away: shop.draw().away[1], home: 0 }
    correcting = correct_call(sam, shop.game_id, [to_bo, to_bo])
    simulate(only: [], () => {
      replies = tasks.map_index(2, i => {
        if i == 0 { shop.manager.post_call(handing_over) } else { sam.post_call(correcting) }
      })

      expect replies.count(reply => reply.status() == 200) == 1
      desk = sam.send(Server.prizes.desk()).map(it => (it.winner, it.prize.receipt is not none))
      expect desk == if replies[0].status() == 200 { [("ann", true)] } else { [("bo", false)] }
    })
  })
}

test "a customer who is disabled, made staff or given another's name still wins with their squares" {
  play(() => {
    shop = shop_with_rows()
    ann_id = id_of(shop.ann)
    match each("disabled", "staff", "renamed") {
      "disabled" => shop.manager.send(Server.people.set_disabled(ann_id, true))
      "staff" => shop.manager.send(Server.people.set_role(ann_id, :staff))
      else => _ = shop.manager.send(Server.people.rename(ann_id, Edit.of("ann", "bo")))
    }

    shop.play_quarters([anns_row])
    [entry] = shop.manager.send(Server.prizes.desk()) else never
    expect entry.email == "ann@example.com" and shop.bo.send(Server.prizes.own()).is_empty()
    shop.manager.send(Server.prizes.hand_over(Seen.of(entry.prize.win)))
  })
}

test "a prize isn't handed over from a screen that a correction has outdated" {
  play(() => {
    shop = shop_with_rows()
    shop.play_quarters([empty_row, anns_row])
    late_call = hand_over_call(shop.ann)
    (first, second) = each((empty_row, bos_row), (empty_row, empty_row), (bos_row, anns_row))
    shop.land_on([first, second, second])
    expect shop.manager.send(late_call) fails e and e.message.contains("The score has been changed")
  })
}

test "no correction moves a prize that's been handed over, until that's undone" {
  play(() => {
    shop = shop_with_rows()
    shop.play_quarters([empty_row, anns_row])
    shop.manager.send(hand_over_call(shop.ann))
    refusal = "The 2nd quarter's prize has been handed to ann"
    expect shop.land_on([empty_row, bos_row, bos_row]) fails e and e.message.contains(refusal)
    expect shop.land_on([bos_row, anns_row, anns_row]) fails e and e.message.contains(refusal)
    reopening = Server.scoring.reopen_quarter(seen_score(shop.ann, shop.game_id))
    expect shop.manager.send(reopening) fails e and e.message.contains(refusal)

    shop.land_on([empty_row, anns_row, bos_row])
    shop.manager.send(undo_call(shop.ann))
    shop.land_on([empty_row, bos_row, bos_row])
    expect shop.ann.send(Server.prizes.own()).is_empty()
  })
}

test "quarters up to a handover can still be corrected, if that leaves its win as it was" {
  play(() => {
    shop = shop_with_rows()
    shop.play_quarters([empty_row, anns_row])
    shop.manager.send(hand_over_call(shop.ann))
    collected = first_prize(shop.ann)

    // These are another unclaimed square, and then another of Ann's.
    (unclaimed, anns) = (shop.draw().away[5], 30 + shop.draw().away[0])
    correct_to(shop.manager, shop.game_id, [(unclaimed, 3), (anns, 7), (anns, 7)])
    expect shop.ann.send(Server.prizes.own()) == [collected]
  })
}

test "an old screen can't undo a newer handover" {
  play(() => {
    shop = shop_with_rows()
    shop.play_quarters([anns_row])
    shop.manager.send(hand_over_call(shop.ann))
    undoing = undo_call(shop.ann)
    shop.manager.send(undoing)
    wait(1m)
    shop.manager.send(hand_over_call(shop.ann))
    expect shop.manager.send(undoing) fails e and e.message.contains("handed over again")
  })
}

// The proofs don't say that a win is listed only once, or whose name and address go with it.
test "the desk and each winner list each win once, whichever quarters go unclaimed" {
  play(() => {
    shop = shop_with_rows()
    shop.play_quarters([anns_row, anns_row, anns_row, anns_row])
    for claimed in 0..16 {
      var rows = List<Square>(), pot = List<Text>(), due = List<Text>()
      for i, prize in ["Tape", "Wrench", "Cutter", "Torch"] {
        pot.push(prize)
        row = if (claimed >> i) % 2 == 0 { empty_row } else if i == 2 { bos_row } else { anns_row }
        rows.push(row)
        if row == empty_row { continue }
        name = if row == bos_row { "bo" } else { "ann" }
        due.push("{name} {name}@example.com {pot.join("+")}")
        pot.clear()
      }

      shop.land_on(rows)
      desk = shop.manager.send(Server.prizes.desk())
      expect desk.map(it => "{it.winner} {it.email} {it.prize.prizes.join("+")}") == due
      for (name, winner) in [("ann", copy shop.ann), ("bo", copy shop.bo)] {
        expect winner.send(Server.prizes.own())
          == desk.filter(it => it.winner == name).map(it => it.prize)
      }
    }
  })
}
