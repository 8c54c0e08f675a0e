import test_tabs { css }
import server/scenarios { anonymous, checkpoint, start }
import ./main { play }
import ./people
import ./reset
import ./helpers/accounts { invited, listed_id, signed_in }
import ./helpers/grids { new_game }
import ./helpers/mailbox { mailed_code }

test "a manager invites someone as staff, demotes them, and disables them"
    with scenarios, test_tabs {
  play(() => {
    (office, since) = (signed_in("manager").open_tab("/"), checkpoint())
    office.click("People")
    office.click("Invite someone")
    office.type("Their name", "ann")
    office.type("Their email", "ann@example.com")
    office.type("Their role", "staff")
    office.click("Invite")
    anonymous().send(Server.reset.set_password(mailed_code("ann", since), "a-password"))

    ann = signed_in("ann")
    expect ann.send(Server.people.list()).size == 2
    office.click("Change ann@example.com")
    office.click("Make customer")
    expect ann.send(Server.people.list()) fails e and e.kind is :forbidden
    office.click("Change ann@example.com")
    office.click("Disable")
    expect office.texts(css("tbody td")).filter(text => not text.is_blank()) == [
      "ann Disabled", "ann@example.com", "Customer", "Counter manager", "manager@example.com",
      "Manager",
    ]
    expect ann.send(Server.people.list()) fails e and e.kind is :signed_out
  })
}

test "staff can't give a role, or change their equals or a manager" with scenarios {
  play(() => {
    ((ann, _), _) = (invited("ann", :staff), invited("bo", :staff))
    inviting = Server.people.invite("cy", "cy@example.com", :staff)
    expect ann.send(inviting) fails e and e.kind is :forbidden
    for person in ann.send(Server.people.list()) {
      expect ann.send(Server.people.set_disabled(person.id, true)) fails e and e.kind is :forbidden
    }
  })
}

test "a manager can disable another, even the first, but not themselves" with scenarios {
  play(() => {
    ((ann, ann_id), first) = (invited("ann", :manager), signed_in("manager"))
    ann.send(Server.people.set_disabled(listed_id(ann, "manager"), true))
    expect first.send(Server.people.list()) fails e and e.kind is :signed_out
    expect ann.send(Server.people.set_disabled(ann_id, true)) fails e and e.kind is :forbidden
  })
}

test "staff can rename a customer, but not the manager" with scenarios, test_tabs {
  play(() => {
    ((sam, _), (ann, _)) = (invited("sam", :staff), invited("ann"))
    tab = sam.open_tab("/people")
    expect not tab.is_visible("Change manager@example.com")
    tab.click("Change ann@example.com")
    tab.click("Rename")
    tab.type("Name on the board", "Ann Lee")
    tab.click("Save")
    expect ann.send(Server.account.me()).name == "Ann Lee"

    renaming = Server.people.rename(listed_id(sam, "manager"), Edit.of("Counter manager", "Boss"))
    for other in [sam, ann] { expect other.send(renaming) fails e and e.kind is :forbidden }
  })
}

test "a new ADMIN_EMAIL adds a manager, and the first is still one" with scenarios {
  play(() => {
    start(["ADMIN_EMAIL=new@example.com"])
    for name in ["new", "manager"] {
      everyone = signed_in(name).send(Server.people.list())
      expect everyone.map(it => (it.email, it.role)).sorted_by(it => copy it.0)
        == [("manager@example.com", :manager), ("new@example.com", :manager)]
      _ = new_game(signed_in(name))
    }
  })
}
