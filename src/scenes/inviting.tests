// Inviting an address that already has an account.
import calls { Edit }
import tasks
import test_tabs { css }
import server/scenarios { Checkpoint, anonymous, becomes_true, checkpoint, move_clock, wait }
import ../account { mailed_code, signed_in }
import ../main { on_sunday, play }
import ../people
import ../people { invited, listed_id }
import ../reset
import ../roles { Role }
import ../squares { owners }
import ./pool { Pool, finished_pool }

with scenarios, test_tabs

// Runs a scene once the game's mail has gone, and gives it the code in Cy's invitation.
fn after_the_game(scene: fn(Pool, Text)) {
  on_sunday("17:00", manager => {
    start = checkpoint()
    pool = finished_pool(manager)
    _ = pool.sam.send(Server.people.rename(listed_id(manager, "cy"), Edit.of("cy", "Cy Ortiz")))
    wait(11m, jumps: 11)
    invitation = copy start.outgoing_calls("MAIL cy@example.com")[0].body.lines()[0]
    scene(Pool { ..pool, since: checkpoint() }, Text(invitation.cut('#').1 else never))
  })
}

fn link_works(code: Text) -> Bool {
  anonymous().post_call(Server.reset.set_password(code, "a-password")).status() == 200
}

test "an invitation to someone else's address is refused, and names them" {
  after_the_game((pool, cys_code) => {
    pool.set_disabled("di", true)
    till = pool.sam.open_tab("/people")
    till.click("Invite someone")
    till.type("Their name", "Dee Walsh")
    for (email, name) in [
      ("CY@Example.com", "Cy Ortiz"),
      ("ann@example.com", "ann"),
      ("di@example.com", "di"),
      ("manager@example.com", "Counter manager"),
    ] {
      till.type("Their email", email)
      till.click("Invite")
      expect owners(pool.sam, pool.id)[2] == "3 Cy Ortiz"
      expect till.has_text(css("dialog"), "That address is {name}'s.")
      wait(1s)
    }

    wait(1m)
    expect pool.since.outgoing_calls("MAIL").is_empty()
    expect pool.wins(are_collected: false)[2] == "Cutter for Cy Ortiz"
    expect link_works(cys_code)
  })
}

test "of two names that are invited at one address at once, just one is added" {
  play(() => {
    staff = [signed_in("manager"), invited("sam", :staff).0]
    (names, since) = (["Dee Walsh", "Ed Wu"], checkpoint())
    simulate(only: [], () => {
      replies = tasks.map_index(2, i => {
        staff[i].post_call(Server.people.invite(names[i], "new@example.com", :customer))
      })

      added = staff[0].send(Server.people.customers()).map(it => it.name)
      first = replies.find_where(reply => reply.status() == 200) else never
      expect replies[1 - first].contains("That address is {names[first]}'s.")
      expect added == [names[first]]
      wait(20s)
      expect since.outgoing_calls("MAIL").size == 1
    })
  })
}

test "an invitation that's sent again, since its reply was lost, isn't refused as taken" {
  play(() => {
    (office, since) = (signed_in("manager").open_tab("/people"), checkpoint())
    office.click("Invite someone")
    office.type("Their name", "Dee Walsh")
    office.type("Their email", "dee@example.com")
    office.set_network(:lost_reply(1))
    office.click("Invite")
    expect becomes_true(30s, () => office.is_visible("The invitation is on its way."))
    wait(20s)
    expect since.outgoing_calls("MAIL").size == 1
  })
}

type Standing = pending | expired | accepted | disabled_pending | disabled_accepted

test "no invitation changes an account that's there, whoever's it is and however it's typed" (
  standing: Standing,
  role: Role,
  new_role: Role,
  capitals: [Bool; 14],
  is_from_staff: Bool,
) {
  set_time_limit(5m)
  play(() => {
    (manager, (sam, _)) = (signed_in("manager"), invited("sam", :staff))
    if standing is :accepted | :disabled_accepted {
      _ = invited("cy", role)
    } else {
      manager.send(Server.people.invite("cy", "cy@example.com", role))
    }

    wait(5s)
    if standing is :expired { move_clock(192h) }
    if standing is :disabled_pending | :disabled_accepted {
      manager.send(Server.people.set_disabled(listed_id(manager, "cy"), true))
    }

    var typed = ""
    for i, is_capital in capitals {
      letter = "cy@example.com"[i..i + 1]
      typed += if is_capital { letter.upper_ascii() } else { letter }
    }

    (before, since) = (manager.send(Server.people.list()), checkpoint())
    (inviter, given) = if is_from_staff { (sam, Role.customer) } else { (copy manager, new_role) }
    reply = inviter.post_call(Server.people.invite("Dee Walsh", typed, given))
    wait(20s)
    expect manager.send(Server.people.list()) == before
    expect since.outgoing_calls("MAIL").is_empty() and reply.contains("That address is cy's.")
  })
}
