import tasks
import server/scenarios { anonymous, kill, start }
import ./main { play }
import ./people
import ./helpers/accounts { id_of, invited, listed_id, new_customer, signed_in }
import ./helpers/grids { claim_all, delete_game, edit_game, new_game, owners }

test "five customers claim one square at once, and exactly one gets it" with scenarios {
  play(() => {
    id = new_game(signed_in("manager"))
    names: List<Text> = ["ann", "bo", "cy", "di", "ed"]
    customers = names.map(name => new_customer(name))
    simulate(only: [], () => {
      replies = tasks.map_index(5, i => customers[i].post_call(Server.squares.claim_own(id, 7)))
      winner = names[replies.find_where(reply => reply.status() == 200) else never]
      expect owners(customers[0], id) == ["7 {winner}"]
      expect replies.count(reply => reply.contains("{winner} got to square 7 first.")) == 4
    })
  })
}

test "a customer who claims six squares at once gets only their allowance" with scenarios {
  play(() => {
    (id, ann) = (new_game(signed_in("manager")), new_customer("ann"))
    simulate(only: [], () => {
      replies = tasks.map_index(6, i => ann.post_call(Server.squares.claim_own(id, i + 1)))
      expect replies.count(reply => reply.contains("The allowance is 3 squares each.")) == 3
      expect owners(ann, id).size == 3
    })
  })
}

test "each customer has their own allowance in each game, and gets back what they free"
    with scenarios {
  play(() => {
    (manager, ann, bo) = (signed_in("manager"), new_customer("ann"), new_customer("bo"))
    (first, second) = (new_game(manager), new_game(manager))
    claim_all(ann, first, [1, 2, 100, 100])
    claim_all(ann, second, [1])
    claim_all(bo, first, [3])
    ann.send(Server.squares.free(first, 2, id_of(ann)))
    claim_all(ann, first, [50])
    expect owners(bo, first) == ["1 ann", "3 bo", "50 ann", "100 ann"]
    expect owners(bo, second) == ["1 ann"]
  })
}

test "a lower allowance takes no square away, but stops new claims" with scenarios {
  play(() => {
    (manager, ann) = (signed_in("manager"), new_customer("ann"))
    id = new_game(manager)
    claim_all(ann, id, [1, 2])
    edit_game(manager, id, details => details.allowance = 1)
    expect claim_all(ann, id, [3]) fails e and e.message.contains("1 square each")
    expect owners(ann, id) == ["1 ann", "2 ann"]
  })
}

test "a customer can't free someone else's square, whoever they say it belongs to" with scenarios {
  play(() => {
    (id, ann, bo) = (new_game(signed_in("manager")), new_customer("ann"), new_customer("bo"))
    claim_all(ann, id, [7])
    expect bo.send(Server.squares.free(id, 7, id_of(ann))) fails e and e.kind is :forbidden
    expect bo.send(Server.squares.free(id, 7, id_of(bo))) fails e
      and e.message == "Square 7 now belongs to ann."
    expect owners(bo, id) == ["7 ann"]
  })
}

test "staff and visitors can't claim a square" with scenarios {
  play(() => {
    manager = signed_in("manager")
    id = new_game(manager)
    for staff in [manager, invited("sam", :staff).0] {
      expect claim_all(staff, id, [7]) fails e and e.message.contains("Staff can't claim")
    }

    expect claim_all(anonymous(), id, [7]) fails e and e.kind is :signed_out
  })
}

test "a claim is saved once through crashes, and lasts through a restart" with scenarios {
  play(() => {
    (id, ann) = (new_game(signed_in("manager")), new_customer("ann"))
    same_call = ann.with_header("idempotency-key", "first-claim")
    _ = simulate(() => same_call.post_call(Server.squares.claim_own(id, 7)))
    claim_all(same_call, id, [7])
    kill()
    start([])
    expect owners(ann, id) == ["7 ann"]
  })
}

test "deleting a game leaves the other games' squares alone" with scenarios {
  play(() => {
    (manager, ann) = (signed_in("manager"), new_customer("ann"))
    (deleted, kept) = (new_game(manager), new_game(manager))
    for id in [copy deleted, copy kept] { claim_all(ann, id, [7]) }
    delete_game(manager, deleted)
    expect claim_all(ann, deleted, [8]) fails e and e.kind is :not_found
    expect owners(ann, kept) == ["7 ann"]
  })
}

test "staff claim for a customer within the allowance, and never for staff" with scenarios {
  play(() => {
    (manager, (sam, sam_id), (ann, ann_id)) =
      (signed_in("manager"), invited("sam", :staff), invited("ann"))
    id = new_game(manager)
    claim_all(ann, id, [1, 2])
    sam.send(Server.squares.claim_for(id, 3, ann_id))
    expect sam.send(Server.squares.claim_for(id, 4, ann_id)) fails e
      and e.message.contains("allowance")

    bo_id = invited("bo").1
    expect ann.send(Server.squares.claim_for(id, 4, bo_id)) fails e and e.kind is :forbidden
    sam.send(Server.people.set_disabled(bo_id, true))
    for barred in [sam_id, id_of(manager), bo_id] {
      expect sam.send(Server.squares.claim_for(id, 4, barred)) fails e
        and e.message.contains("Only a customer")
    }

    expect owners(ann, id) == ["1 ann", "2 ann", "3 ann"]
    expect sam.send(Server.people.customers()).map(it => it.name) == ["ann"]
  })
}

test "an invitation can't be deleted while it has squares" with scenarios {
  play(() => {
    manager = signed_in("manager")
    manager.send(Server.people.invite("Lou", "lou@example.com", :customer))
    (id, lou_id) = (new_game(manager), listed_id(manager, "lou"))
    manager.send(Server.squares.claim_for(id, 7, lou_id))
    expect manager.send(Server.people.withdraw(lou_id)) fails e
      and e.message.contains("They have squares")
    expect owners(manager, id) == ["7 Lou"]

    delete_game(manager, id)
    manager.send(Server.people.withdraw(lou_id))
  })
}
