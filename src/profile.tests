import test_tabs
import server/scenarios { becomes_true }
import ./main { play }
import ./people
import ./profile
import ./helpers/accounts { new_customer, set_disabled, sign_in_by_form, signed_in }
import ./helpers/grids { claim_all, new_game, owners }
import ./helpers/shop { new_shop }

test "a customer's new name shows on the board, and staff see their number until it's removed"
    with scenarios, test_tabs {
  play(() => {
    (manager, ann) = (signed_in("manager"), new_customer("ann"))
    id = new_game(manager)
    claim_all(ann, id, [7])
    tab = ann.open_tab("/account")
    tab.type("Name on the board", "Ann's Drains")
    tab.type("Phone", "555 0142")
    tab.click("Save")
    expect owners(manager, id) == ["7 Ann's Drains"]
    expect manager.send(Server.people.list()).filter_map(person => person.phone) == ["555 0142"]

    tab.type("Phone", "")
    tab.click("Save")
    expect manager.send(Server.people.list()).all(person => person.phone is none)
  })
}

test "anyone turns their mail off and on again on their account page" with scenarios, test_tabs {
  play(() => {
    ann = new_customer("ann")
    tab = ann.open_tab("/account")
    expect tab.is_checked("Email me my digits and my wins")
    for wants_mail in [false, true] {
      tab.click("Email me my digits and my wins")
      tab.click("Save")
      expect ann.send(Server.profile.own()).wants_mail == wants_mail
    }
  })
}

test "a name that was being typed as a session ended is still there to save after signing in"
    with scenarios, test_tabs {
  play(() => {
    shop = new_shop()
    tab = shop.ann.open_tab("/account")
    tab.type("Name on the board", "Ann Lee")
    set_disabled(shop.sam, "ann", true)
    expect becomes_true(1m, () => tab.is_visible("Your session has ended."))

    set_disabled(shop.sam, "ann", false)
    sign_in_by_form(tab, "ann", "a-password")
    expect tab.value("Name on the board") == "Ann Lee"
    expect signed_in("ann").send(Server.profile.own()).name == "ann"
    tab.click("Save")
    expect signed_in("ann").send(Server.profile.own()).name == "Ann Lee"
  })
}
