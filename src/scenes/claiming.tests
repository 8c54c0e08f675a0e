import test_tabs { BrowserTab, css, role }
import server/scenarios { TestClient, wait }
import ../../share/grid { Square }
import ../main { play }
import ../squares
import ../helpers/accounts { id_of, new_customer, signed_in }
import ../helpers/grids { claim_all, edit_game, new_game, owners }

with scenarios, test_tabs

test "a customer claims squares up to the allowance, and gives one back" {
  play(() => {
    (id, ann, bo) = (new_game(signed_in("manager")), new_customer("ann"), new_customer("bo"))
    claim_all(bo, id, [1, 2])
    tab = ann.open_tab("/games/{id}")
    tab.click("Square 12, free")
    expect tab.is_visible("1 of 3 claimed")
    expect tab.texts(css("tbody tr:nth-child(2) td:nth-of-type(2) .name")) == ["ann"]
    for _ in 0..2 { tab.click("Pick one at random") }
    expect tab.count(css(".square.marked")) == 3 and not tab.is_visible("Pick one at random")
    expect tab.is_visible("5 of 100 squares claimed")
    expect tab.texts(css(".players li")) == ["ann × 3", "bo × 2"]

    tab.click("Square 1, bo")
    expect tab.is_visible("Square 1 belongs to bo.")
    tab.click("Square 12, ann")
    tab.click("Give it back")
    expect tab.is_visible("Square 12, free") and tab.is_visible("2 of 3 claimed")
  })
}

test "of two customers who both see a square as free, the second is told who has it" {
  play(() => {
    address = "/games/{new_game(signed_in("manager"))}"
    (ann, bo) = (new_customer("ann").open_tab(address), new_customer("bo").open_tab(address))
    bo.set_network(:late_request(2s))
    bo.click("Square 7, free")
    ann.click("Square 7, free")
    wait(5s)
    expect bo.is_visible("ann got to square 7 first.") and bo.is_visible("Square 7, ann")
    expect bo.is_visible("0 of 3 claimed") and ann.is_visible("1 of 3 claimed")
  })
}

test "a claim is made once, whatever the network does" {
  play(() => {
    (id, ann) = (new_game(signed_in("manager")), new_customer("ann"))
    tab = ann.open_tab("/games/{id}")
    tab.set_network(each(:lost_request(1), :lost_reply(1), :repeat(5s)))
    tab.click("Pick one at random")
    wait(45s)
    expect owners(ann, id).size == 1 and tab.is_visible("1 of 3 claimed")
  })
}

test "the arrow keys move round the grid, and stop at its edges" {
  play(() => {
    tab = new_customer("ann").open_tab("/games/{new_game(signed_in("manager"))}")
    tab.focus("Square 1, free")
    for key in ["up", "left", "down", "down", "right", "enter"] { tab.press(key) }
    expect tab.is_focused("Square 22, ann")
  })
}

test "staff claim a square for the customer that they choose, and free it again" {
  play(() => {
    (manager, _, bo) = (signed_in("manager"), new_customer("ann"), new_customer("bo"))
    id = new_game(manager)
    tab = manager.open_tab("/games/{id}")
    tab.click("Square 7, free")
    expect tab.is_visible("First choose the customer that it's for.")
    tab.type("Customer", "bo@")
    expect tab.texts(role(:option)) == ["bo bo@example.com"]
    tab.press("enter")
    tab.click("Square 7, free")
    expect owners(bo, id) == ["7 bo"] and tab.is_visible("1 of 3 claimed")

    tab.type("Customer", "an")
    tab.press("tab")
    tab.click("Square 8, free")
    tab.click("Square 7, bo")
    tab.click("Free it")
    expect owners(bo, id).is_empty()
  })
}

test "claims stay open after kickoff, and the board says why" {
  play(() => {
    id = new_game(signed_in("manager"))
    early = new_customer("bo").open_tab("/games/{id}")
    expect early.count(css(".alert")) == 0
    early.close()
    wait(168h)
    tab = new_customer("ann").open_tab("/games/{id}")
    expect tab.has_text(css(".alert"), "Kickoff has passed.")
    tab.click("Square 7, free")
    expect tab.is_visible("Square 7, ann")
  })
}

test "a full grid offers no more squares, even to someone with some allowance left" {
  play(() => {
    (manager, ann) = (signed_in("manager"), new_customer("ann"))
    id = new_game(manager)
    edit_game(manager, id, details => details.allowance = 100)
    claim_all(ann, id, List.filled_by(100, i => Square(i + 1)))
    tab = new_customer("bo").open_tab("/games/{id}")
    expect tab.has_text(css("main"), "The grid is full.")
      and not tab.is_visible("Pick one at random")
    office = manager.open_tab("/games/{id}")
    office.click("Lock the grid")
    expect office.has_text(css("dialog"), "Every square is claimed.")
  })
}

test "someone who is over a lowered allowance isn't told to give a square back to swap it" {
  play(() => {
    (manager, ann) = (signed_in("manager"), new_customer("ann"))
    id = new_game(manager)
    claim_all(ann, id, [1, 2, 3])
    edit_game(manager, id, details => details.allowance = 2)
    tab = ann.open_tab("/games/{id}")
    expect not tab.has_text(css(".lead"), "To swap a square")
    expect tab.has_text(css(".lead"), "one that's given back can't be replaced")
  })
}

test "the board and a refusal offer a swap just when it would work" {
  play(() => {
    (manager, ann) = (signed_in("manager"), new_customer("ann"))
    id = new_game(manager)
    claim_all(ann, id, [1, 2, 3])
    allowance = each(1, 2, 3)
    edit_game(manager, id, details => details.allowance = allowance)
    tab = if each(true, false) {
      ann.open_tab("/games/{id}")
    } else {
      counter_for(manager, id, "ann")
    }

    tab.click("Square 9, free")
    expect tab.has_text(css("body"), "The allowance is")
    offers = [tab.has_text(css(".lead"), "To swap"), tab.has_text(css("body"), "to pick another")]

    ann.send(Server.squares.free(id, 1, id_of(ann)))
    has_swapped = ann.post_call(Server.squares.claim_own(id, 9)).status() == 200
    expect offers == [has_swapped, has_swapped]
  })
}

fn counter_for(staff: TestClient, game_id: Str, customer: Str) -> BrowserTab {
  tab = staff.open_tab("/games/{game_id}")
  tab.type("Customer", "{customer}@")
  tab.press("enter")
  tab
}
