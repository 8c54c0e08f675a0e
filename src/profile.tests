import test_tabs
import server/scenarios
import ./main { play }
import ./people
import ./profile
import ./helpers/accounts { new_customer, signed_in }
import ./helpers/grids { claim_all, new_game, owners }

test "a customer's new name shows on the board, and staff see their number until it's removed"
    with scenarios, test_tabs {
  play(() => {
    (manager, ann) = (signed_in("manager"), new_customer("ann"))
    id = new_game(manager)
    claim_all(ann, id, [7])
    tab = ann.open_tab("/account")
    tab.type("Name on the board", "Ann's Drains")
    tab.type("Phone", "555 0142")
    tab.click("Save")
    expect owners(manager, id) == ["7 Ann's Drains"]
    expect manager.send(Server.people.list()).filter_map(person => person.phone) == ["555 0142"]

    tab.type("Phone", "")
    tab.click("Save")
    expect manager.send(Server.people.list()).all(person => person.phone is none)
  })
}

test "anyone turns their mail off and on again on their account page" with scenarios, test_tabs {
  play(() => {
    ann = new_customer("ann")
    tab = ann.open_tab("/account")
    expect tab.is_checked("Email me my digits and my wins")
    for wants_mail in [false, true] {
      tab.click("Email me my digits and my wins")
      tab.click("Save")
      expect ann.send(Server.profile.own()).wants_mail == wants_mail
    }
  })
}
