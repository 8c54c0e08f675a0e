import calls { Seen }
import server/access_test { Customer }
import server/request_search
import server/scenarios { TestClient, anonymous, wait }
import server/two_worlds
import ./account
import ./board
import ./copying
import ./games
import ./main { play }
import ./people
import ./prizes
import ./scoring
import ./squares
import ./helpers/accounts {
  id_of, invited, listed_id, new_customer, set_mail_call, set_phone_call, signed_in,
}
import ./helpers/grids { claim_all, lock_grid, new_game }
import ./helpers/handovers { first_prize, hand_over_call, undo_call }
import ./helpers/scores { end_on, finish_quarter, score, seen_score }
import ./helpers/shop { Shop, anns_row, bos_row, shop_with_rows }

// This fails if a user can see or change what's another's, or use what's only for staff. It finds
// each export by itself, so this lists only what's meant to be shared.
test "each route keeps users apart" with scenarios {
  set_time_limit(5m)
  access_test.run(play, set_up_users, [
    :shared("/_calls/reset/*"),
    :shared("/_calls/games/list"),
    :shared("/_calls/board/*"),

    // Everyone plays in the same games, and a refusal names whoever has the square.
    :shared_input("/_calls/squares/*", "game_id"),
    :shared_reply("/_calls/squares/*"),
  ])
}

test "no request breaks a rule or panics" (seed: request_search.Seed) with scenarios {
  set_time_limit(5m)
  request_search.run(play, seed, set_up_users)
}

// The first test doesn't mind who calls a route that's `:shared`.
test "a visitor sees no game, board or log" with scenarios {
  play(() => {
    id = shop_where_ann_has_won().game_id
    expect anonymous().send(Server.games.list(none)) fails e and e.kind is :signed_out
    expect anonymous().send(Server.board.show(id)) fails e and e.kind is :signed_out
    expect anonymous().send(Server.board.log(id, none)) fails e and e.kind is :signed_out
  })
}

// The first test lets a `:shared` route send anything. These play a scene twice, changing only a
// secret, and fail if any route then sends an outsider something different.
test "only staff can tell what a customer's email address is" with scenarios {
  set_time_limit(5m)
  two_worlds.run(play, worlds => {
    shop = shop_where_ann_has_won()
    _ = worlds.secretly_either(
      owner: shop.manager,
      outsiders: [copy shop.bo, anonymous()],
      () => shop.manager.post_call(Server.people.invite("Cy", "cy@example.com", :customer)),
      () => shop.manager.post_call(Server.people.invite("Cy", "si@example.com", :customer)),
    )
    put_on_the_board(shop, "Cy")
    try_as_outsiders(shop)
  })
}

test "only staff can tell what a customer's phone number is" with scenarios {
  set_time_limit(5m)
  two_worlds.run(play, worlds => {
    shop = shop_where_ann_has_won()
    saving = set_phone_call(shop.ann, "555 0142")
    _ = worlds.secretly(
      owner: shop.ann,
      outsiders: [copy shop.bo, anonymous()],
      () => shop.ann.post_call(saving),
    )
    try_as_outsiders(shop)
  })
}

// Bo has won a quarter too, so his own list of prizes isn't empty.
test "only a winner and the staff can tell whether they've collected" with scenarios {
  set_time_limit(5m)
  two_worlds.run(play, worlds => {
    shop = shop_with_rows()
    shop.play_quarters([anns_row, bos_row])
    handing_over = hand_over_call(shop.ann)
    _ = worlds.secretly(
      owner: shop.ann,
      outsiders: [copy shop.bo, anonymous()],
      () => shop.manager.post_call(handing_over),
    )
    try_as_outsiders(shop)

    // Nor can Bo tell from a try at undoing it, or from what happens at the counter afterwards.
    undoing = Server.prizes.undo_handover(first_prize(shop.ann).win, Moment.epoch())
    expect shop.bo.send(undoing) fails _
    shop.manager.send(hand_over_call(shop.bo))
    claim_all(shop.bo, new_game(shop.manager), [1])
  })
}

// The prize is waiting either way, so not even its winner should see a difference.
test "only staff can tell who undid a handover" with scenarios {
  set_time_limit(5m)
  two_worlds.run(play, worlds => {
    shop = shop_where_ann_has_won()
    shop.manager.send(hand_over_call(shop.ann))
    (other, _) = invited("max", :manager)
    undoing = undo_call(shop.ann)
    _ = worlds.secretly_either(
      owner: shop.manager,
      outsiders: [copy shop.ann, copy shop.bo, anonymous()],
      () => shop.manager.post_call(undoing),
      () => other.post_call(undoing),
    )
    try_as_outsiders(shop)
    seen = seen_score(shop.ann, shop.game_id)
    expect shop.ann.send(Server.scoring.add_points(seen, :home, 3)) fails _
    expect shop.ann.send(Server.scoring.reopen_quarter(seen)) fails _
  })
}

test "other customers can't tell whether a winner was mailed" with scenarios {
  set_time_limit(5m)
  two_worlds.run(play, worlds => {
    shop = shop_where_ann_has_won()
    turning_off = set_mail_call(shop.ann, false)
    _ = worlds.secretly(
      owner: shop.ann,
      outsiders: [copy shop.bo, anonymous()],
      () => shop.ann.post_call(turning_off),
    )
    wait(11m, jumps: 11)
    try_as_outsiders(shop)
  })
}

fn shop_where_ann_has_won() -> Shop {
  shop = shop_with_rows()
  shop.play_quarters([anns_row])
  shop
}

// Gives that customer a win, and a square that Bo is then refused, since those show their name.
fn put_on_the_board(shop: Shop, name: Str) {
  customers = shop.manager.send(Server.people.customers())
  customer_id = customers.first_where(it => it.name == name)?.id else never
  (open, won) = (new_game(shop.manager), new_game(shop.manager))
  for id in [copy open, copy won] {
    shop.manager.send(Server.squares.claim_for(id, 1, customer_id))
  }

  expect claim_all(shop.bo, open, [1]) fails _
  expect shop.bo.send(Server.squares.free(open, 1, id_of(shop.bo))) fails _
  for outsider in [copy shop.bo, anonymous()] {
    expect outsider.send(Server.people.withdraw(customer_id)) fails _
  }

  lock_grid(shop.manager, won)
  end_on(shop.manager, won, [1])
}

// two_worlds can't make up the arguments for these calls.
fn try_as_outsiders(shop: Shop) {
  for outsider in [copy shop.bo, anonymous()] {
    seen = seen_score(shop.bo, shop.game_id)
    expect outsider.send(Server.scoring.add_points(seen, :home, 3)) fails _
    expect outsider.send(Server.scoring.reopen_quarter(seen)) fails _
    expect outsider.send(hand_over_call(shop.ann)) fails _
  }

  _ = invited("di")  // A visitor chooses a password, with a link that works.
}

// List what a lower role may use after `except`, so that a route that's added later is refused too.
const only_for_managers = """
  /_calls/people/* /_calls/games/* /_calls/locking/* /_calls/prizes/* /_calls/copying/*
  except /_calls/people/list /_calls/people/customers /_calls/people/invite /_calls/people/withdraw
  /_calls/people/set_disabled /_calls/people/rename /_calls/people/send_new_link /_calls/games/list
  /_calls/prizes/own /_calls/prizes/desk /_calls/prizes/undoings /_calls/prizes/hand_over
  """

// This is called for each of two users, on one server. If the test can't make an export work, it
// prints a line to add here, and a release waits for that.
fn set_up_users(name: Str) -> Customer {
  (user, signed_out, manager) =
    (new_customer(name), new_customer("old-{name}"), signed_in("manager"))
  expect signed_out.post("/_calls/sign_out", "").status() == 204
  ((clerk, _), (leaver, leaver_id)) =
    (invited("clerk-{name}", :staff), invited("left-{name}", :staff))
  manager.send(Server.people.invite("new-{name}", "new-{name}@example.com", :customer))
  clerk.send(Server.people.send_new_link(listed_id(clerk, "new-{name}")))
  set_up_games(manager, user)
  Customer {
    people: [user],
    staff: [copy manager, copy clerk],  // They may see every user's data.
    staff_only: [
      "/_calls/people/*",
      "/_calls/games/* except /_calls/games/list",
      "/_calls/squares/claim_for",
      "/_calls/copying/*",
      "/_calls/locking/*",
      "/_calls/scoring/*",
      "/_calls/prizes/* except /_calls/prizes/own",
    ],
    refused: [(signed_out, "/_calls/account/me"), (clerk, only_for_managers)],
    leavers: [(leaver, manager.new_call(Server.people.set_disabled(leaver_id, true)))],
  }
}

// Leaves a game that's open, one in which `user` has won two quarters and collected for one after
// an undoing, and one that has just had its first points.
fn set_up_games(manager: TestClient, user: TestClient) {
  _ = user.send(set_phone_call(user, "555 {user.send(Server.account.me()).name}"))
  ids = List.filled_by(3, _ => new_game(manager))
  for id in ids { claim_all(user, id, [1]) }
  claim_all(user, ids[2], [2])
  _ = manager.send(Server.copying.copy_squares(ids[0], ids[2]))
  lock_grid(manager, ids[1])
  end_on(manager, ids[1], [1])
  finish_quarter(manager, ids[1])
  manager.send(hand_over_call(user))
  manager.send(undo_call(user))
  second = manager.send(Server.prizes.desk())[1].prize.win
  manager.send(Server.prizes.hand_over(Seen.of(second)))
  lock_grid(manager, ids[2])
  score(manager, ids[2], :home, 3)
}
