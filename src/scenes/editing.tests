import test_tabs { BrowserTab }
import server/scenarios { TestClient, wait }
import ../../share/details { Details }
import ../games
import ../main { play }
import ../helpers/accounts { new_customer, signed_in }
import ../helpers/grids { claim_all, lock_grid, new_game, sample_details }

with scenarios, test_tabs

// The manager types a new title and one other field, and the grid is then locked from another
// screen.
fn edit_as_it_locks(manager: TestClient, field: Str, text: Str) -> (BrowserTab, Text) {
  id = new_game(manager)
  claim_all(new_customer("ann"), id, [1])
  tab = manager.open_tab("/games/{id}/edit")
  tab.type("Title", "The replay")
  tab.type(field, text)
  lock_grid(manager, id)
  wait(2s)
  (tab, id)
}

test "a prize that was being retyped as the grid was locked doesn't block the form" {
  play(() => {
    (tab, id) = edit_as_it_locks(signed_in("manager"), "1st quarter", "Gum")
    expect tab.value("1st quarter") == "Tape"
    tab.click("Save")
    expect tab.address() == "/games/{id}"
  })
}

test "after a lock, each field shows what will be saved, and the rest of the edit goes through" {
  play(() => {
    manager = signed_in("manager")
    (field, text) = each(
      ("Away team", "Lions"),
      ("Home team", "Lions"),
      ("Squares for each customer", "9"),
      ("Squares for each customer", ""),
      ("Closing time", "2027-03-07T17:30"),
      ("1st quarter", "Gum"),
      ("2nd quarter", "Gum"),
      ("3rd quarter", "Gum"),
      ("4th quarter", ""),
    )
    (tab, id) = edit_as_it_locks(manager, field, text)
    expect tab.value(field) == manager.open_tab("/games/{id}/edit").value(field)
    tab.click("Save")
    expect manager.send(Server.games.setup(id)).details
      == Details { ..sample_details(), title: "The replay" }
  })
}
