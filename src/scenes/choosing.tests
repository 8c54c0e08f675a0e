// Choosing between two customers who have one name, at the counter's board.
import test_tabs { BrowserTab, css, role }
import server/scenarios { TestClient }
import ../account { signed_in }
import ../board
import ../games { edit_game, new_game }
import ../main { play }
import ../people
import ../people { invited }

with scenarios, test_tabs

data Counter { tab: BrowserTab, sam: TestClient, game_id: Text }

fn counter_with_two_mikes() -> Counter {
  (manager, (sam, _)) = (signed_in("manager"), invited("sam", :staff))
  for i in 1..=2 {
    sam.send(Server.people.invite("Mike Smith", "mike{i}@example.com", :customer))
  }

  game_id = new_game(manager)
  edit_game(manager, game_id, details => details.allowance = 100)
  Counter { tab: sam.open_tab("/games/{game_id}"), sam, game_id }
}

// Taps a free square, and returns the address of whoever got it.
fn Counter.tap(self, square: Int) -> Text? {
  @tab.click("Square {square}, free")
  held = try @sam.send(Server.board.show(@game_id)).claims.first_where(it => it.square == square)
  @sam.send(Server.people.customers()).first_where(it => it.id == held.owner_id)?.email
}

fn Counter.shown(self) -> Text? { @tab.texts(css(".chosen .email")).first() }

test "Enter keeps the Mike Smith who was chosen, and the board shows his address" {
  play(() => {
    counter = counter_with_two_mikes()
    counter.tab.type("Customer", "mike2")
    counter.tab.click(role(:option))
    counter.tab.click("Customer")
    counter.tab.press("enter")
    expect counter.tap(5) == "mike2@example.com" and counter.shown() == "mike2@example.com"

    counter.tab.click("Customer")
    counter.tab.click(css("[role=option]", text: "Mike Smith mike1@example.com"))
    expect counter.shown() == "mike1@example.com" and counter.tap(6) == "mike1@example.com"
  })
}
