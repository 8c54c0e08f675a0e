// These measure the page, so they run in Chromium.
import test_tabs { BrowserTab, css }
import server/scenarios
import server/scenarios { TestClient }
import ../../share/details { Prizes, Teams }
import ../../share/grid { Square }
import ../main { play }
import ../people
import ../helpers/accounts { new_customer, set_disabled, set_phone_call, signed_in, take_name }
import ../helpers/grids { claim_all, edit_game, lock_grid, new_game }
import ../helpers/handovers { hand_over_call, undo_call }
import ../helpers/scores { finish_quarter }
import ../helpers/shop { anns_row, bos_row, shop_with_rows }

with scenarios, test_tabs

fn is_on_screen(tab: BrowserTab, target: Str, width: Int, height: Int) -> Bool {
  tab.bounding_boxes(target).all(box => {
    box.x >= 0.0
      and box.y >= 0.0
      and box.x + box.width <= F64(width)
      and box.y + box.height <= F64(height)
  })
}

test "a firm's long name doesn't push the winners off the TV" {
  play(() => {
    shop = shop_with_rows()
    shop.play_quarters([anns_row, bos_row, anns_row])
    take_name(shop.ann, "Northern Illinois Plumbing, Heating and Drain Services")
    tv = shop.manager.open_tab("/games/{shop.game_id}/tv")
    tv.resize(1920, 1080)
    expect is_on_screen(tv, css(".quarters li"), 1920, 1080)
  })
}

fn widest(size: Int) -> Text { "W".repeat(size) }

// Every text is as long as it may be, and one customer has every square.
fn widest_game(quarters_ended: Int) -> (TestClient, TestClient, Text) {
  (manager, ann) = (signed_in("manager"), new_customer("ann"))
  id = new_game(manager)
  edit_game(manager, id, details => {
    details.title = widest(60)
    details.teams = Teams { home: widest(24), away: "M{widest(23)}" }
    details.allowance = 100
    details.prizes = Prizes {
      first: widest(60),
      second: widest(60),
      third: widest(60),
      fourth: widest(60),
    }
  })

  _ = ann.send(set_phone_call(ann, widest(30)))
  for person in [copy manager, copy ann] { take_name(person, widest(100)) }
  claim_all(ann, id, List.filled_by(100, i => Square(i + 1)))
  lock_grid(manager, id)
  for _ in 0..quarters_ended { finish_quarter(manager, id) }
  (manager, ann, id)
}

test "all of the TV view fits, whatever people have typed" {
  set_time_limit(2m)
  play(() => {
    (manager, _, id) = widest_game(each(3, 4))
    tv = manager.open_tab("/games/{id}/tv")
    for (width, height) in [(1920, 1080), (1280, 720), (1080, 1920)] {
      tv.resize(width, height)
      expect is_on_screen(
        tv,
        css(".square, .scoreboard, .next-scores li, .quarters li"),
        width,
        height,
      )
    }
  })
}

test "the staff's tables keep their buttons in view, whatever people have typed" {
  set_time_limit(2m)
  play(() => {
    (manager, ann, _) = widest_game(2)
    manager.send(hand_over_call(ann))
    manager.send(undo_call(ann))
    manager.send(hand_over_call(ann))
    tab = manager.open_tab(each("/prize-desk", "/people"))
    tab.resize(1280, 2000)
    expect is_on_screen(tab, css("tbody button, .undone td"), 1280, 2000)
  })
}

test "a badge in People leaves all of the name in view" {
  play(() => {
    manager = signed_in("manager")
    manager.send(Server.people.invite("Lou Park", "lou@example.com", :customer))
    if each(false, true) { set_disabled(manager, "lou", true) }
    tab = manager.open_tab("/people")
    for width in [390, 1280] {
      tab.resize(width, 800)
      (name, badge) =
        (tab.bounding_box(css("td span", text: "Lou Park")), tab.bounding_box(css("td .badge")))
      expect name.x + name.width < badge.x
    }
  })
}

test "the question before a handover fits a phone, whatever people have typed" {
  set_time_limit(2m)
  play(() => {
    tab = widest_game(1).0.open_tab("/prize-desk")
    tab.resize(390, 800)
    tab.click(css("tbody button"))
    expect is_on_screen(tab, css("dialog h2, dialog p, dialog button"), 390, 800)
  })
}

test "a copy's report lists a hundred squares within the screen's width, even if it's sent again" {
  set_time_limit(2m)
  play(() => {
    (manager, _, _) = widest_game(0)
    (id, bo) = (new_game(manager), new_customer("bo"))
    edit_game(manager, id, details => details.allowance = 100)
    take_name(bo, widest(100))
    claim_all(bo, id, List.filled_by(100, i => Square(i + 1)))
    tab = manager.open_tab("/games/{id}")
    width = each(390, 1280)
    tab.resize(width, 800)
    tab.click("Copy squares from another game")
    expect is_on_screen(tab, css(".source > *"), width, 800)
    tab.click(css("[role=option]"))
    tab.set_network(:lost_reply(1))
    tab.click("Copy the squares")
    scenarios.wait(10s)
    expect tab.count(css("dialog tbody tr")) == 100
    expect is_on_screen(tab, css("dialog h2"), width, 800)
    expect is_on_screen(tab, css("dialog td"), width, 100_000)
  })
}
