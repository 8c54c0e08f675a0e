// Inviting an address that already has an account.
import calls { Edit }
import tasks
import test_tabs { css }
import server/scenarios { Checkpoint, anonymous, checkpoint, wait }
import ../account { mailed_code, signed_in }
import ../main { on_sunday, play }
import ../people
import ../people { invited, listed_id }
import ../reset
import ../squares { owners }
import ./pool { Pool, finished_pool }

with scenarios, test_tabs

// Runs a scene once the game's mail has gone, and gives it the code in Cy's invitation.
fn after_the_game(scene: fn(Pool, Text)) {
  on_sunday("17:00", manager => {
    start = checkpoint()
    pool = finished_pool(manager)
    _ = pool.sam.send(Server.people.rename(listed_id(manager, "cy"), Edit.of("cy", "Cy Ortiz")))
    wait(11m, jumps: 11)
    invitation = copy start.outgoing_calls("MAIL cy@example.com")[0].body.lines()[0]
    scene(Pool { ..pool, since: checkpoint() }, Text(invitation.cut('#').1 else never))
  })
}

fn link_works(code: Text) -> Bool {
  anonymous().post_call(Server.reset.set_password(code, "a-password")).status() == 200
}

test "an invitation to someone else's address is refused, and names them" {
  after_the_game((pool, cys_code) => {
    pool.set_disabled("di", true)
    till = pool.sam.open_tab("/people")
    till.click("Invite someone")
    till.type("Their name", "Dee Walsh")
    for (email, name) in [
      ("CY@Example.com", "Cy Ortiz"), ("ann@example.com", "ann"), ("di@example.com", "di"),
    ] {
      till.type("Their email", email)
      till.click("Invite")
      expect owners(pool.sam, pool.id)[2] == "3 Cy Ortiz"
      expect till.has_text(css("dialog"), "That address is {name}'s.")
      wait(1s)
    }

    wait(1m)
    expect pool.since.outgoing_calls("MAIL").is_empty()
    expect pool.wins(are_collected: false)[2] == "Cutter for Cy Ortiz"
    expect link_works(cys_code)
  })
}

test "of two names that are invited at one address at once, just one is added" {
  play(() => {
    staff = [signed_in("manager"), invited("sam", :staff).0]
    (names, since) = (["Dee Walsh", "Ed Wu"], checkpoint())
    simulate(only: [], () => {
      replies = tasks.map_index(2, i => {
        staff[i].post_call(Server.people.invite(names[i], "new@example.com", :customer))
      })

      added = staff[0].send(Server.people.customers()).map(it => it.name)
      first = replies.find_where(reply => reply.status() == 200) else never
      expect replies[1 - first].contains("That address is {names[first]}'s.")
      expect added == [names[first]]
      wait(20s)
      expect since.outgoing_calls("MAIL").size == 1
    })
  })
}
