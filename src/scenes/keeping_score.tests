import test_tabs { BrowserTab, css }
import server/scenarios { wait }
import ../../share/scoresheet { Side }
import ../main { play }
import ../helpers/scores { correct_to, finish_quarter, score, seen_score, totals }
import ../helpers/shop { bos_row, empty_row, shop_with_rows }

with scenarios, test_tabs

test "staff enter plays, end a quarter, correct it and reopen it, and a customer sees each" {
  play(() => {
    shop = shop_with_rows()
    (till, phone) =
      (shop.sam.open_tab("/games/{shop.game_id}"), shop.ann.open_tab("/games/{shop.game_id}"))
    expect not phone.is_visible("Enter the score") and not till.is_visible("Edit")
    expect till.texts(css(".gains.home button")) == ["+1", "+2", "+3", "+6", "+7"]
    for button in ["Bears +6", "Bears +1", "Packers +3", "End the 1st quarter"] {
      till.click(button)
    }

    expect till.has_text(css("dialog"), "At Packers 3, Bears 7,")
    till.click("End it")

    till.click("Correct the score")
    till.type("Bears, Q1", "8")
    till.click("Save")
    expect till.has_text(css("dialog"), "can't fall from one quarter to the next")
    till.type("Bears, Q2", "10")
    till.click("Save")
    till.click("Reopen Q1")
    till.click("Reopen it")

    wait(1s)
    expect phone.texts(css(".side")) == ["Packers 3", "Bears 10"]
      and phone.is_visible("1st quarter")
    expect phone.texts(css(".score-log .event")) == [
      "1st quarter reopened",
      "Corrected to 3–8, 3–10",
      "End of the 1st quarter",
      "Packers +3",
      "Bears +1",
      "Bears +6",
      "Grid locked and digits drawn",
    ]
    expect phone.texts(css(".score-log .number"))
      == ["3–10", "3–10", "3–7", "3–7", "0–7", "0–6", "0–0"]
    by = phone.texts(css(".score-log small"))
    expect by[0].starts_with("sam ·") and by[6].starts_with("Counter manager ·")
  })
}

test "staff are told who wins before they end a quarter" {
  play(() => {
    shop = shop_with_rows()
    (row, warning) = each((bos_row, "bo wins."), (empty_row, "the winning square is unclaimed."))
    shop.land_on([row])
    tab = shop.manager.open_tab("/games/{shop.game_id}")
    tab.click("End the 1st quarter")
    expect tab.has_text(css("dialog"), warning)
  })
}

test "only the question for the fourth quarter says that overtime doesn't count" {
  play(() => {
    shop = shop_with_rows()
    correct_to(shop.manager, shop.game_id, [(20, 20)])
    tab = shop.sam.open_tab("/games/{shop.game_id}")
    for quarter in ["1st", "2nd", "3rd"] {
      tab.click("End the {quarter} quarter")
      expect not tab.has_text(css("dialog"), "Overtime")
      tab.click("End it")
    }

    tab.click("End the 4th quarter")
    expect tab.has_text(css("dialog"), "At Packers 20, Bears 20,")
    expect tab.has_text(css("dialog"), "Overtime doesn't count")
    expect shop.ann.open_tab("/").has_text(css(".how"), "Overtime doesn't count")
  })
}

test "a touchdown that a colleague has just entered isn't entered again by one press" {
  play(() => {
    shop = shop_with_rows()
    (office, till) =
      (shop.manager.open_tab("/games/{shop.game_id}"), shop.sam.open_tab("/games/{shop.game_id}"))
    office.click("Bears +7")
    wait(2s)
    till.click("Bears +7")
    expect till.has_text(css("body"), "has changed since")
    expect till.texts(css(".side")) == ["Packers 0", "Bears 7"]
    till.click("Packers +3")
    expect till.texts(css(".side")) == ["Packers 3", "Bears 7"]
  })
}

test "points are added once, whatever the network does" {
  play(() => {
    shop = shop_with_rows()
    tab = shop.manager.open_tab("/games/{shop.game_id}")
    tab.set_network(each(:lost_request(1), :lost_reply(1), :repeat(5s)))
    tab.click("Bears +3")
    wait(45s)
    expect tab.texts(css(".side")) == ["Packers 0", "Bears 3"]
    expect not tab.has_text(css("body"), "has changed since")
  })
}

// Presses Save as a person would who stands by what they typed, and returns whether they were asked
// to choose between that and a colleague's entry.
fn save_correction(tab: BrowserTab) -> Bool {
  tab.click("Save")
  was_asked = tab.is_visible("Keep mine")
  if was_asked { tab.click("Keep mine") }
  if tab.is_visible("Save") { tab.click("Save") }
  was_asked
}

test "correcting the first quarter doesn't erase a field goal that a colleague enters meanwhile" {
  play(() => {
    shop = shop_with_rows()
    score(shop.manager, shop.game_id, :home, 7)
    finish_quarter(shop.manager, shop.game_id)
    till = shop.sam.open_tab("/games/{shop.game_id}")
    till.click("Correct the score")
    till.type("Bears, Q1", "6")
    score(shop.manager, shop.game_id, :away, 3)
    wait(2s)
    _ = save_correction(till)
    expect totals(shop.ann, shop.game_id) == "0-6 3-7"
  })
}

test "a correction and a colleague's entry both count, and staff choose only if it's the same total" {
  play(() => {
    shop = shop_with_rows()
    finish_quarter(shop.manager, shop.game_id)
    correct_to(shop.manager, shop.game_id, [(3, 7), (10, 14)])
    till = shop.sam.open_tab("/games/{shop.game_id}")
    before = seen_score(shop.ann, shop.game_id).value.sheet.scores
    (i, side) = (each(0, 1), each(Side.away, Side.home))
    typed = before[i].of_side(side) - 1
    till.click("Correct the score")
    till.type("{if side is :home { "Bears" } else { "Packers" }}, Q{i + 1}", "{typed}")

    match each("away points", "home points", "quarter's end", "correction") {
      "away points" => score(shop.manager, shop.game_id, :away, 3)
      "home points" => score(shop.manager, shop.game_id, :home, 7)
      "quarter's end" => finish_quarter(shop.manager, shop.game_id)
      else => correct_to(shop.manager, shop.game_id, [(0, 7), (10, 14)])
    }

    var due = copy seen_score(shop.ann, shop.game_id).value.sheet.scores
    is_same_total = due[i].of_side(side) != before[i].of_side(side)
    if side is :home { due[i].home = typed } else { due[i].away = typed }
    wait(2s)
    expect save_correction(till) == is_same_total
    expect seen_score(shop.ann, shop.game_id).value.sheet.scores == due
  })
}
