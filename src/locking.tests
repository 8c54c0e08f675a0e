import tasks
import server/saved_state
import server/scenarios { TestClient, kill, start }
import ../share/details { Details }
import ../share/draw { Draw }
import ./locking
import ./main { play }
import ./roles { Role }
import ./squares
import ./state { Claim, Game }
import ./helpers/accounts { id_of, invited, new_customer, signed_in }
import ./helpers/grids {
  claim_all, delete_game, draw_of, edit_game, lock_call, lock_grid, new_game, owners,
  sample_details,
}

with scenarios

// Returns the manager, Ann, and a game in which she has square 7.
fn open_game() -> (TestClient, TestClient, Text) {
  (manager, ann) = (signed_in("manager"), new_customer("ann"))
  id = new_game(manager)
  claim_all(ann, id, [7])
  (manager, ann, id)
}

test "there are no digits until the manager locks the grid, and nobody else can" {
  play(() => {
    (manager, ann, id) = open_game()
    for other in [copy ann, invited("sam", :staff).0] {
      expect other.send(lock_call(manager, id)) fails e and e.kind is :forbidden
    }

    expect draw_of(ann, id) is none and draw_of(manager, id) is none
    lock_grid(manager, id)
    expect draw_of(ann, id) is not none
  })
}

test "two locks at once make one draw, which lasts through a restart" {
  play(() => {
    (manager, ann, id) = open_game()
    call = lock_call(manager, id)
    simulate(only: [], () => {
      replies = tasks.map_index(2, _ => manager.post_call(call))
      expect replies.count(reply => reply.contains("already locked")) == 1
      drawn = draw_of(ann, id)
      kill()
      start([])
      expect manager.send(call) fails e and e.message.contains("already locked")
      expect drawn is not none and draw_of(ann, id) == drawn
    })
  })
}

test "each game gets its own digits" {
  play(() => {
    (manager, ann, first) = open_game()
    second = new_game(manager)
    claim_all(ann, second, [7])
    for id in [copy first, copy second] { lock_grid(manager, id) }
    expect draw_of(ann, first) != draw_of(ann, second)
  })
}

// The game, its id, its claims, the manager and the time are the same in each try.
test "nothing that's known before the lock decides the digits" {
  var open = State {}, draws = List<Draw>()
  details = Details { ..sample_details(), closing_time: Moment.epoch() }
  is_by_hand = each(true, false)
  open.games.insert("game", Game { details })
  open.squares.insert(("game", 7), Claim { owner_id: "ann" })
  seen = Seen.of(Setup { id: "game", details, is_locked: false })
  for _ in 0..100 {
    var db = copy open, tx = saved_state.fake_tx("max", Moment.epoch(), Role.manager.rank())
    manager = backend.fake_user("max")
    if is_by_hand {
      lock(manager, seen).value.save(manager, edit db, edit tx)
    } else {
      saved_state.act_as(edit tx, "")
      close(edit db, edit tx, "game")
    }

    drawn = db.games.get("game")?.play?.draw else never
    expect not draws.has(drawn)
    draws.push(drawn)
  }
}

test "a claim that races the lock is either on the board or refused" {
  play(() => {
    (manager, ann, id) = open_game()
    locking = lock_call(manager, id)
    simulate(only: [], () => {
      replies = tasks.map_index(2, i => {
        if i == 0 {
          manager.post_call(locking)
        } else {
          ann.post_call(Server.squares.claim_own(id, 8))
        }
      })

      expect replies[0].status() == 200
      expect owners(ann, id).has("8 ann") != replies[1].contains("Claims have closed")
    })
  })
}

test "once the grid is locked, not even the manager can claim or free a square" {
  play(() => {
    (manager, ann, id) = open_game()
    lock_grid(manager, id)
    (caller, call) = each(
      (copy ann, Server.squares.claim_own(id, 8)),
      (copy ann, Server.squares.free(id, 7, id_of(ann))),
      (copy manager, Server.squares.claim_for(id, 8, id_of(ann))),
      (copy manager, Server.squares.free(id, 7, id_of(ann))),
    )
    expect caller.send(call) fails e and e.message.contains("Claims have closed")
  })
}

test "a locked game can be retitled or postponed, but keeps its teams and prizes" {
  play(() => {
    (manager, _, id) = open_game()
    lock_grid(manager, id)
    edit_game(manager, id, details => details.title = "The replay")
    edit_game(manager, id, details => details.kickoff = details.kickoff + 24h)
    expect edit_game(manager, id, details => details.teams.home = "Lions") fails e
      and e.kind is :invalid
    expect edit_game(manager, id, details => details.prizes.third = "Gum") fails e
      and e.kind is :invalid
    expect edit_game(manager, id, details => details.allowance = 4) fails e and e.kind is :invalid
    expect delete_game(manager, id) fails e and e.message.contains("can't be deleted")
  })
}

test "a grid isn't locked if it's empty, or if it was edited since the manager looked" {
  play(() => {
    (manager, _, id) = open_game()
    expect lock_grid(manager, new_game(manager)) fails e
      and e.message.contains("Nobody has claimed")
    late_lock = lock_call(manager, id)
    edit_game(manager, id, details => details.prizes.first = "Gum")
    expect manager.send(late_lock) fails e and e.code == "changed_elsewhere"
  })
}
