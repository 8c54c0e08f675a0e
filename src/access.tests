import server/access_test { Customer }
import server/scenarios { anonymous }
import server/two_worlds
import ./account { joined, signed_in }
import ./board { RowGame, row_game }
import ./games { new_game }
import ./locking { lock_grid }
import ./main { play }
import ./people { invited }
import ./profile { set_phone_call }
import ./scoring { finish_quarter }
import ./squares { claim_all }

// This fails if a user can see or change what's another's, or use what's only for staff. It finds
// each export by itself, so this lists only what's meant to be shared.
test "each route keeps users apart" with scenarios {
  set_time_limit(5m)
  access_test.run(play, set_up_users, [
    :shared("/_calls/account/join"),
    :shared("/_calls/reset/*"),
    :shared("/_calls/games/list"),
    :shared("/_calls/board/*"),

    // Everyone plays in the same games, and a refusal names whoever has the square.
    :shared_input("/_calls/squares/*", "game_id"),
    :shared_reply("/_calls/squares/*"),
  ])
}

// The test above lets a `:shared` route send anything. This one plays a scene twice, changing only
// a secret, and fails if any route then sends an outsider something different.
test "only staff can tell what a member's email address is" with scenarios {
  set_time_limit(5m)
  two_worlds.run(play, worlds => {
    (manager, (bo, _)) = (signed_in("manager"), invited("bo"))
    _ = worlds.secretly_either(
      owner: manager,
      outsiders: [bo, anonymous()],
      () => manager.post_call(Server.people.invite("Ann", "ann@example.com", :customer)),
      () => manager.post_call(Server.people.invite("Ann", "amy@example.com", :customer)),
    )
  })
}

test "only staff can tell what a customer's phone number is" with scenarios {
  set_time_limit(5m)
  two_worlds.run(play, worlds => {
    game = row_game()
    game.play_out(["ann"])
    saving = set_phone_call(game.ann, "555 0142")
    _ = worlds.secretly(
      owner: game.ann,
      outsiders: [copy game.bo, anonymous()],
      () => game.ann.post_call(saving),
    )
  })
}

// List what a lower role may use after `except`, so that a route that's added later is refused too.
const only_for_managers = """
  /_calls/people/* /_calls/games/* /_calls/locking/*
  except /_calls/people/list /_calls/people/customers /_calls/people/invite /_calls/people/withdraw
  /_calls/people/set_disabled /_calls/games/list
  """

// This is called for each of two users, on one server. If the test can't make an export work, it
// prints a line to add here, and a release waits for that.
fn set_up_users(name: Str) -> Customer {
  (user, signed_out, manager) = (joined(name), joined("old-{name}"), signed_in("manager"))
  expect signed_out.post("/_calls/sign_out", "").status() == 204
  ((clerk, _), (leaver, leaver_id)) =
    (invited("clerk-{name}", :staff), invited("left-{name}", :staff))
  claim_all(user, new_game(manager), [7])
  in_play = new_game(manager)
  claim_all(user, in_play, [7])
  lock_grid(manager, in_play)
  finish_quarter(clerk, in_play)
  Customer {
    people: [user],
    staff: [copy manager, copy clerk],  // They may see every user's data.
    staff_only: [
      "/_calls/people/*",
      "/_calls/games/* except /_calls/games/list",
      "/_calls/squares/claim_for",
      "/_calls/locking/*",
      "/_calls/scoring/*",
    ],
    refused: [(signed_out, "/_calls/account/me"), (clerk, only_for_managers)],
    leavers: [(leaver, manager.new_call(Server.people.set_disabled(leaver_id, true)))],
  }
}
