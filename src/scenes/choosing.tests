// Choosing between two customers who have one name, at the counter's board.
import test_tabs { BrowserTab, css, role }
import server/scenarios { TestClient, wait }
import ../board
import ../main { play }
import ../people
import ../helpers/accounts { invited, signed_in }
import ../helpers/grids { edit_game, new_game }

with scenarios, test_tabs

data Counter { tab: BrowserTab, sam: TestClient, game_id: Text }

fn counter_with_two_mikes() -> Counter {
  (manager, (sam, _)) = (signed_in("manager"), invited("sam", :staff))
  for i in 1..=2 {
    sam.send(Server.people.invite("Mike Smith", "mike{i}@example.com", :customer))
  }

  game_id = new_game(manager)
  edit_game(manager, game_id, details => details.allowance = 100)
  Counter { tab: sam.open_tab("/games/{game_id}"), sam, game_id }
}

// Taps a free square, and returns the address of whoever got it.
fn Counter.tap(self, square: Int) -> Text? {
  @tab.click("Square {square}, free")
  held = try @sam.send(Server.board.show(@game_id)).claims.first_where(it => it.square == square)
  @sam.send(Server.people.customers()).first_where(it => it.id == held.owner_id)?.email
}

fn Counter.shown(self) -> Text? { @tab.texts(css(".lead h2 .email")).first() }

test "Enter keeps the Mike Smith who was chosen, and the board shows his address" {
  play(() => {
    counter = counter_with_two_mikes()
    counter.tab.type("Customer", "mike2")
    counter.tab.click(role(:option))
    counter.tab.click("Customer")
    counter.tab.press("enter")
    expect counter.tap(5) == "mike2@example.com" and counter.shown() == "mike2@example.com"

    counter.tab.click("Customer")
    counter.tab.click(css("[role=option]", text: "Mike Smith mike1@example.com"))
    expect counter.shown() == "mike1@example.com" and counter.tap(6) == "mike1@example.com"

    counter.tab.click("Customer")
    for key in ["down", "down", "enter"] { counter.tab.press(key) }
    expect counter.shown() == "mike2@example.com" and counter.tap(7) == "mike2@example.com"
  })
}

type Mike = Int where 1 <= it <= 2
type Key = enter | escape | tab | home | end | left

type Step =
  | search(Mike)
  | click_option(Mike)
  | edit_the_text
  | click_the_field
  | press(Key)
  | brush_past_the_list
  | invite_another_mike

test "a choice stays until it's edited or replaced, and squares go to the address that's shown" (
  first: Mike,
  steps: [Step; 8],
) {
  set_time_limit(5m)
  play(() => {
    counter = counter_with_two_mikes()
    tab = counter.tab
    var due: Text? = none
    for i, step in [Step.search(first)] + steps.map(it => it) {
      match step {
        :search(mike) => {
          tab.type("Customer", "mike{mike}")
          tab.press("enter")
          due = "mike{mike}@example.com"
        }
        :click_option(mike) => {
          option = css("[role=option]", text: "Mike Smith mike{mike}@example.com")
          tab.click("Customer")
          tab.click(option)
          due = "mike{mike}@example.com"
        }
        :edit_the_text => {
          tab.type("Customer", "Mike")
          tab.press("tab")
          due = none
        }
        :click_the_field => tab.click("Customer")
        :press(key) if due is not none => tab.press_in("Customer", key.name)
        :press(_) => {}
        :brush_past_the_list => if tab.is_visible(role(:option)) {
          tab.hover(css("[role=option]:first-child"))
          tab.hover("Customer")
        }
        :invite_another_mike => {
          counter.sam.send(Server.people.invite("Mike Smith", "a{i}@example.com", :customer))
          wait(2s)
        }
      }

      expect counter.shown() == due
    }

    tab.press_in("Customer", "tab")
    expect counter.tap(100) == due
  })
}
