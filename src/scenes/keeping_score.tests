import test_tabs { BrowserTab, css }
import server/scenarios { wait }
import ../../share/scoresheet { Side }
import ../board { row_game }
import ../main { play }
import ../helpers/accounts { invited }
import ../helpers/scores { correct_to, finish_quarter, score, seen_score, totals }

with scenarios, test_tabs

test "staff enter plays, end a quarter, correct it and reopen it, and a customer sees each" {
  play(() => {
    game = row_game()
    (till, phone) =
      (invited("sam", :staff).0.open_tab("/games/{game.id}"), game.ann.open_tab("/games/{game.id}"))
    expect not phone.is_visible("Enter the score") and not till.is_visible("Edit")
    expect till.texts(css(".gains.home button")) == ["+1", "+2", "+3", "+6", "+7"]
    for button in ["Bears +6", "Bears +1", "Packers +3", "End the 1st quarter"] {
      till.click(button)
    }

    expect till.has_text(css("dialog"), "At Packers 3, Bears 7,")
    till.click("End it")

    till.click("Correct the score")
    till.type("Bears, Q1", "8")
    till.click("Save")
    expect till.has_text(css("dialog"), "can't fall from one quarter to the next")
    till.type("Bears, Q2", "10")
    till.click("Save")
    till.click("Reopen Q1")
    till.click("Reopen it")

    wait(1s)
    expect phone.texts(css(".side")) == ["Packers 3", "Bears 10"]
      and phone.is_visible("1st quarter")
    expect phone.texts(css(".score-log .event")) == [
      "1st quarter reopened",
      "Corrected to 3–8, 3–10",
      "End of the 1st quarter",
      "Packers +3",
      "Bears +1",
      "Bears +6",
      "Grid locked and digits drawn",
    ]
    expect phone.texts(css(".score-log .number"))
      == ["3–10", "3–10", "3–7", "3–7", "0–7", "0–6", "0–0"]
    by = phone.texts(css(".score-log small"))
    expect by[0].starts_with("sam ·") and by[6].starts_with("Counter manager ·")
  })
}

test "staff are told who wins before they end a quarter" {
  play(() => {
    game = row_game()
    (row, warning) = each(("bo", "bo wins."), ("nobody", "the winning square is unclaimed."))
    game.land_on([row])
    tab = game.manager.open_tab("/games/{game.id}")
    tab.click("End the 1st quarter")
    expect tab.has_text(css("dialog"), warning)
  })
}

test "only the question for the fourth quarter says that overtime doesn't count" {
  play(() => {
    game = row_game()
    correct_to(game.manager, game.id, [(20, 20)])
    tab = invited("sam", :staff).0.open_tab("/games/{game.id}")
    for quarter in ["1st", "2nd", "3rd"] {
      tab.click("End the {quarter} quarter")
      expect not tab.has_text(css("dialog"), "Overtime")
      tab.click("End it")
    }

    tab.click("End the 4th quarter")
    expect tab.has_text(css("dialog"), "At Packers 20, Bears 20,")
    expect tab.has_text(css("dialog"), "Overtime doesn't count")
    expect game.ann.open_tab("/").has_text(css(".how"), "Overtime doesn't count")
  })
}

test "a touchdown that a colleague has just entered isn't entered again by one press" {
  play(() => {
    game = row_game()
    (office, till) = (
      game.manager.open_tab("/games/{game.id}"),
      invited("sam", :staff).0.open_tab("/games/{game.id}"),
    )
    office.click("Bears +7")
    wait(2s)
    till.click("Bears +7")
    expect till.has_text(css("body"), "has changed since")
    expect till.texts(css(".side")) == ["Packers 0", "Bears 7"]
    till.click("Packers +3")
    expect till.texts(css(".side")) == ["Packers 3", "Bears 7"]
  })
}

test "points are added once, whatever the network does" {
  play(() => {
    game = row_game()
    tab = game.manager.open_tab("/games/{game.id}")
    tab.set_network(each(:lost_request(1), :lost_reply(1), :repeat(5s)))
    tab.click("Bears +3")
    wait(45s)
    expect tab.texts(css(".side")) == ["Packers 0", "Bears 3"]
    expect not tab.has_text(css("body"), "has changed since")
  })
}

// Presses Save as a person would who stands by what they typed, and returns whether they were asked
// to choose between that and a colleague's entry.
fn save_correction(tab: BrowserTab) -> Bool {
  tab.click("Save")
  was_asked = tab.is_visible("Keep mine")
  if was_asked { tab.click("Keep mine") }
  if tab.is_visible("Save") { tab.click("Save") }
  was_asked
}

test "correcting the first quarter doesn't erase a field goal that a colleague enters meanwhile" {
  play(() => {
    game = row_game()
    score(game.manager, game.id, :home, 7)
    finish_quarter(game.manager, game.id)
    till = invited("sam", :staff).0.open_tab("/games/{game.id}")
    till.click("Correct the score")
    till.type("Bears, Q1", "6")
    score(game.manager, game.id, :away, 3)
    wait(2s)
    _ = save_correction(till)
    expect totals(game.ann, game.id) == "0-6 3-7"
  })
}

test "a correction and a colleague's entry both count, and staff choose only if it's the same total" {
  play(() => {
    game = row_game()
    finish_quarter(game.manager, game.id)
    correct_to(game.manager, game.id, [(3, 7), (10, 14)])
    till = invited("sam", :staff).0.open_tab("/games/{game.id}")
    before = seen_score(game.ann, game.id).value.sheet.scores
    (i, side) = (each(0, 1), each(Side.away, Side.home))
    typed = before[i].of_side(side) - 1
    till.click("Correct the score")
    till.type("{if side is :home { "Bears" } else { "Packers" }}, Q{i + 1}", "{typed}")

    match each("away points", "home points", "quarter's end", "correction") {
      "away points" => score(game.manager, game.id, :away, 3)
      "home points" => score(game.manager, game.id, :home, 7)
      "quarter's end" => finish_quarter(game.manager, game.id)
      else => correct_to(game.manager, game.id, [(0, 7), (10, 14)])
    }

    var due = copy seen_score(game.ann, game.id).value.sheet.scores
    is_same_total = due[i].of_side(side) != before[i].of_side(side)
    if side is :home { due[i].home = typed } else { due[i].away = typed }
    wait(2s)
    expect save_correction(till) == is_same_total
    expect seen_score(game.ann, game.id).value.sheet.scores == due
  })
}
