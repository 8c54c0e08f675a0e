// Inviting an address that already has an account, and sending a new link instead.
import calls { Edit }
import tasks
import test_tabs { css, role }
import server/scenarios { anonymous, becomes_true, checkpoint, move_clock, set_peer, start, wait }
import ../account
import ../main { play }
import ../people
import ../prizes
import ../reset
import ../roles { Role }
import ../helpers/accounts { id_of, invited, listed_id, set_disabled, signed_in }
import ../helpers/calendar { on_sunday }
import ../helpers/grids { owners }
import ../helpers/handovers { desk_wins }
import ../helpers/mailbox { mailed_code, mails_to }
import ../helpers/regulars { shop_with_four_winners }
import ../helpers/shop { Shop, new_shop }

with scenarios, test_tabs

// Runs a scene once the game's mail has gone, and gives it the code in Cy's invitation.
fn after_the_game(scene: fn(Shop, Text)) {
  on_sunday("17:00", manager => {
    at_first = checkpoint()
    shop = shop_with_four_winners()
    _ = shop.sam.send(Server.people.rename(listed_id(manager, "cy"), Edit.of("cy", "Cy Ortiz")))
    wait(11m, jumps: 11)
    invitation = copy at_first.outgoing_calls("MAIL cy@example.com")[0].body.lines()[0]
    scene(shop, Text(invitation.cut('#').1 else never))
  })
}

fn link_works(code: Text) -> Bool {
  anonymous().post_call(Server.reset.set_password(code, "a-password")).status() == 200
}

test "an invitation to someone else's address is refused, and names them" {
  after_the_game((shop, cys_code) => {
    since = checkpoint()
    set_disabled(shop.sam, "di", true)
    till = shop.sam.open_tab("/people")
    till.click("Invite someone")
    till.type("Their name", "Dee Walsh")
    for (email, name) in [
      ("CY@Example.com", "Cy Ortiz"),
      ("ann@example.com", "ann"),
      ("di@example.com", "di"),
      ("manager@example.com", "Counter manager"),
    ] {
      till.type("Their email", email)
      till.click("Invite")
      expect owners(shop.sam, shop.game_id)[2] == "3 Cy Ortiz"
      expect till.has_text(css("dialog"), "That address is {name}'s.")
      wait(1s)
    }

    wait(1m)
    expect since.outgoing_calls("MAIL").is_empty()
    expect desk_wins(shop.sam, are_collected: false)[2] == "Cutter for Cy Ortiz"
    expect link_works(cys_code)
  })
}

test "of two names that are invited at one address at once, just one is added" {
  play(() => {
    staff = [signed_in("manager"), invited("sam", :staff).0]
    (names, since) = (["Dee Walsh", "Ed Wu"], checkpoint())
    simulate(only: [], () => {
      replies = tasks.map_index(2, i => {
        staff[i].post_call(Server.people.invite(names[i], "new@example.com", :customer))
      })

      added = staff[0].send(Server.people.customers()).map(it => it.name)
      first = replies.find_where(reply => reply.status() == 200) else never
      expect replies[1 - first].contains("That address is {names[first]}'s.")
      expect added == [names[first]]
      wait(20s)
      expect since.outgoing_calls("MAIL").size == 1
    })
  })
}

test "an invitation that's sent again, since its reply was lost, isn't refused as taken" {
  play(() => {
    (office, since) = (signed_in("manager").open_tab("/people"), checkpoint())
    office.click("Invite someone")
    office.type("Their name", "Dee Walsh")
    office.type("Their email", "dee@example.com")
    office.set_network(:lost_reply(1))
    office.click("Invite")
    expect becomes_true(30s, () => office.is_visible("The invitation is on its way."))
    wait(20s)
    expect since.outgoing_calls("MAIL").size == 1
  })
}

type Standing = pending | expired | accepted | disabled_pending | disabled_accepted | enabled_again

test "no invitation changes an account that's there, whoever's it is and however it's typed" (
  standing: Standing,
  role: Role,
  new_role: Role,
  capitals: [Bool; 14],
  is_from_staff: Bool,
) {
  set_time_limit(5m)
  play(() => {
    (manager, (sam, _)) = (signed_in("manager"), invited("sam", :staff))
    if standing is :accepted | :disabled_accepted {
      _ = invited("cy", role)
    } else {
      manager.send(Server.people.invite("cy", "cy@example.com", role))
    }

    wait(5s)
    if standing is :expired { move_clock(192h) }
    cy = listed_id(manager, "cy")
    if standing is :disabled_pending | :disabled_accepted | :enabled_again {
      manager.send(Server.people.set_disabled(cy, true))
    }

    if standing is :enabled_again { manager.send(Server.people.set_disabled(cy, false)) }

    var typed = ""
    for i, is_capital in capitals {
      letter = "cy@example.com"[i..i + 1]
      typed += if is_capital { letter.upper_ascii() } else { letter }
    }

    (before, since) = (manager.send(Server.people.list()), checkpoint())
    (inviter, given) = if is_from_staff { (sam, Role.customer) } else { (copy manager, new_role) }
    reply = inviter.post_call(Server.people.invite("Dee Walsh", typed, given))
    wait(20s)
    expect manager.send(Server.people.list()) == before
    expect since.outgoing_calls("MAIL").is_empty() and reply.contains("That address is cy's.")
  })
}

test "after eight days only Cy's latest link works, and he's still Cy Ortiz with his prize" {
  after_the_game((shop, first_code) => {
    after_game = checkpoint()
    move_clock(192h)
    sam = signed_in("sam")
    (till, before) = (sam.open_tab("/people"), sam.send(Server.people.list()))
    var codes: List<Text> = [copy first_code]
    for _ in 0..2 {
      since = checkpoint()
      till.click("Change cy@example.com")
      till.click("Send a new link")
      expect till.is_visible("A new link is on its way to cy@example.com.")
      codes.push(mailed_code("cy", since))
      wait(10s)
    }

    expect after_game.outgoing_calls("MAIL").map(mail => mail.header("subject"))
      == ["You're invited", "You're invited"]
    expect sam.send(Server.people.list()) == before
    move_clock(167h)
    expect codes.map(code => link_works(code)) == [false, false, true]
    cy = signed_in("cy")
    me = cy.send(Server.account.me())
    expect me.name == "Cy Ortiz" and me.may == [:play]
    expect cy.send(Server.prizes.own()).map(it => (it.prizes, it.receipt)) == [(["Cutter"], none)]
  })
}

test "the old link ends at once, even while the new one can't go" {
  after_the_game((shop, code) => {
    since = checkpoint()
    set_peer("smtp", :down, optional: true)
    shop.sam.send(Server.people.send_new_link(listed_id(shop.sam, "cy")))
    expect not link_works(code)
    set_peer("smtp", :ok)
    expect link_works(mailed_code("cy", since))
  })
}

test "someone who was disabled before they accepted can be enabled and sent a new link" {
  after_the_game((shop, _) => {
    since = checkpoint()
    for is_disabled in [true, false] { set_disabled(shop.sam, "cy", is_disabled) }
    shop.sam.send(Server.people.send_new_link(listed_id(shop.sam, "cy")))
    expect link_works(mailed_code("cy", since))
  })
}

test "a site that can't send mail refuses a new link, and keeps the old one" {
  after_the_game((shop, code) => {
    start(["MAIL_FROM="])
    expect shop.sam.send(Server.people.send_new_link(listed_id(shop.sam, "cy"))) fails e
      and e.message == "This site can't send email yet."
    expect link_works(code)
  })
}

test "a new link is offered just when it would be sent, and changes nobody's role" {
  set_time_limit(2m)
  play(() => {
    (manager, (sam, _), (ann, _)) = (signed_in("manager"), invited("sam", :staff), invited("ann"))
    mos_role = each(Role.customer, Role.staff, Role.manager)
    (has_accepted, is_disabled) = each((false, false), (true, false), (false, true))
    if has_accepted {
      _ = invited("mo", mos_role)
    } else {
      manager.send(Server.people.invite("mo", "mo@example.com", mos_role))
    }

    mo = listed_id(manager, "mo")
    wait(5s)
    if is_disabled { manager.send(Server.people.set_disabled(mo, true)) }
    before = manager.send(Server.people.list())
    for (sender, may) in [(ann, false), (sam, mos_role is :customer), (copy manager, true)] {
      (is_due, since) = (may and not has_accepted and not is_disabled, checkpoint())
      tab = sender.open_tab("/people")
      if tab.is_visible("Change mo@example.com") { tab.click("Change mo@example.com") }
      expect tab.texts(role(:menuitem)).has("Send a new link") == is_due

      expect (sender.post_call(Server.people.send_new_link(mo)).status() == 200) == is_due
      wait(20s)
      expect mails_to("mo", since).size == if is_due { 1 } else { 0 }
      expect manager.send(Server.people.list()) == before
    }
  })
}

test "deleting an invitation ends its link and frees its address, until it's been accepted" {
  play(() => {
    (shop, since) = (new_shop(), checkpoint())
    shop.sam.send(Server.people.invite("Lou Park", "lou@example.com", :customer))
    (code, till) = (mailed_code("lou", since), shop.sam.open_tab("/people"))
    expect till.has_text(css("tbody"), "Lou Park")
    till.click("Change lou@example.com")
    till.click("Delete the invitation")
    expect not till.has_text(css("tbody"), "Lou Park") and not link_works(code)

    shop.sam.send(Server.people.invite("Dee Walsh", "lou@example.com", :customer))
    everyone = shop.sam.send(Server.people.list())
    expect everyone.filter(it => it.email == "lou@example.com").map(it => it.name) == ["Dee Walsh"]

    till.click("Change ann@example.com")
    expect till.texts(role(:menuitem)) == ["Rename", "Disable"]
    expect shop.sam.send(Server.people.withdraw(id_of(shop.ann))) fails e and e.code == "in_use"
    expect shop.sam.send(Server.people.list()) == everyone
  })
}
