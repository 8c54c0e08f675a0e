import test_tabs { BrowserTab, css }
import server/scenarios { wait }
import ../../share/draw { Draw }
import ../../share/grid { Square }
import ../main { play }
import ../helpers/accounts { new_customer, signed_in }
import ../helpers/grids { claim_all, draw_of, edit_game, lock_grid, new_game }
import ../helpers/scores { correct_to }
import ../helpers/shop { anns_row, bos_row, empty_row, shop_with_rows }

with scenarios, test_tabs

test "the manager locks the grid, and a customer's screen shows the digits" {
  play(() => {
    (manager, ann) = (signed_in("manager"), new_customer("ann"))
    id = new_game(manager)
    claim_all(ann, id, [13])
    (office, phone) = (manager.open_tab("/games/{id}"), ann.open_tab("/games/{id}"))
    expect phone.texts(css(".digit")) == List.filled(20, "?")
      and not phone.is_visible("Lock the grid")
    expect phone.texts(css(".prizes")) == ["Tape", "Wrench", "Cutter", "Torch"]
    office.click("Lock the grid")
    expect office.has_text(css("dialog"), "99 squares are still unclaimed")
    office.click("Lock and draw")
    wait(1s)

    drawn = draw_of(ann, id) else never
    expect phone.texts(css("thead .digit")) == drawn.home.map(digit => "{digit}")
    expect phone.texts(css("tbody .digit")) == drawn.away.map(digit => "{digit}")
    expect phone.texts(css(".own-digits li")) == ["Packers {drawn.away[1]}, Bears {drawn.home[2]}"]
    phone.click(css("#square-13"))
    expect phone.is_visible("ann has Packers {drawn.away[1]}, Bears {drawn.home[2]}.")
    expect not office.is_visible("Lock the grid")
    office.click("Edit")
    expect office.is_disabled("Home team") and not office.is_visible("Delete this game")
  })
}

// Finds a square as a person would, by reading along the edges, and says how it's drawn.
fn look_at(tab: BrowserTab, away: Int, home: Int) -> Text {
  column = tab.texts(css("thead .digit")).find("{home}") else never
  row = tab.texts(css("tbody .digit")).find("{away}") else never
  square = css("tbody tr:nth-child({row + 1}) td:nth-of-type({column + 1}) button")
  "{tab.attribute(square, "class") else ""}: {tab.name_of(square)}"
}

test "the board highlights the holder, and the two squares that are a field goal away" {
  play(() => {
    shop = shop_with_rows()
    correct_to(shop.manager, shop.game_id, [(18, 24)])
    tab = shop.ann.open_tab("/games/{shop.game_id}")
    expect tab.texts(css(".side")) == ["Packers 18", "Bears 24"]
    expect tab.texts(css(".digit.lit")) == ["4", "8"]
    expect tab.count(css(".square.leading")) == 1 and tab.count(css(".square.field-goal")) == 2
    expect look_at(tab, 8, 4).contains("leading") and look_at(tab, 8, 4).ends_with("holding now")
    expect look_at(tab, 1, 4).contains("field-goal")
      and look_at(tab, 1, 4).ends_with("a Packers field goal away")
    expect look_at(tab, 8, 7).contains("field-goal")
      and look_at(tab, 8, 7).ends_with("a Bears field goal away")
  })
}

test "the next scores name whoever they would favor" {
  play(() => {
    shop = shop_with_rows()
    tab = shop.ann.open_tab("/games/{shop.game_id}")
    gains = [3, 7, 6, 8, 2, 1]
    for gain in gains {
      // The away team is put that many points short of Bo's row.
      correct_to(shop.manager, shop.game_id, [(10 + shop.draw().away[1] - gain, 0)])
      wait(1s)
      expect tab.texts(css(".next-scores .away li")).filter(it => it.ends_with(" bo"))
        == ["+{gain} bo"]
    }

    // The home team's scores only move along the row.
    shop.land_on([anns_row])
    wait(1s)
    expect tab.texts(css(".next-scores .home li.mine")) == gains.map(gain => "+{gain} ann")
  })
}

// The claims in highlights.stet stop short of the markup, so this reads the screen. Each square's
// owner differs from those beside it, above it and below it.
test "the holder, the field goals and the next scores are right at every pair of last digits" {
  set_time_limit(2m)
  play(() => {
    manager = signed_in("manager")
    id = new_game(manager)
    edit_game(manager, id, details => details.allowance = 15)
    names = ["Nobody", "ann", "bo", "cy", "di", "ed", "flo"]
    for remainder in 1..7 {
      squares = List.filled_by(100, i => Square(i + 1)).filter(square => square % 7 == remainder)
      claim_all(new_customer(names[remainder]), id, squares)
    }

    lock_grid(manager, id)
    tab = manager.open_tab("/games/{id}/tv")
    for pair in 0..100 {
      (away, home) = (20 + pair / 10, 100 + pair % 10)
      correct_to(manager, id, [(away, home)])
      wait(1s)
      edges = (tab.texts(css("tbody .digit")), tab.texts(css("thead .digit")))
      holder = read_off(edges, away, home)
      expect tab.attribute(css(".square.leading"), "id") == "square-{holder}"
      expect tab.texts(css(".holding strong")) == [names[holder % 7]]
      expect tab.texts(css(".digit.lit")) == ["{home % 10}", "{away % 10}"]
      expect tab.attribute(css(".square.field-goal.away"), "id")
        == "square-{read_off(edges, away + 3, home)}"
      expect tab.attribute(css(".square.field-goal.home"), "id")
        == "square-{read_off(edges, away, home + 3)}"
      expect tab.count(css(".square.field-goal")) == 2

      gains = [3, 7, 6, 8, 2, 1]
      expect tab.texts(css(".next-scores .away li"))
        == gains.map(gain => "+{gain} {names[read_off(edges, away + gain, home) % 7]}")
      expect tab.texts(css(".next-scores .home li"))
        == gains.map(gain => "+{gain} {names[read_off(edges, away, home + gain) % 7]}")
    }
  })
}

// Gives the number of a score's square, from the digits shown down the side and along the top.
fn read_off(edges: (List<Text>, List<Text>), away: Int, home: Int) -> Int {
  row = edges.0.find("{away % 10}") else never
  column = edges.1.find("{home % 10}") else never
  row * 10 + column + 1
}

test "the scoreboard says who holds the quarter, and for which prizes" {
  play(() => {
    shop = shop_with_rows()
    shop.play_quarters([empty_row])
    tab = shop.ann.open_tab("/games/{shop.game_id}")
    expect tab.is_visible("2nd quarter")
    expect tab.texts(css(".holding > *"))
      == ["Holding now", "Nobody", "Tape and Wrench would pass on"]
    shop.land_on([empty_row, bos_row])
    wait(1s)
    expect tab.texts(css(".holding > *")) == ["Holding now", "bo", "for Tape and Wrench"]
  })
}

test "in the fourth quarter, the scoreboard warns that an unclaimed square's prize would be lost" {
  play(() => {
    shop = shop_with_rows()
    shop.play_quarters([anns_row, anns_row, anns_row])
    shop.land_on([anns_row, anns_row, anns_row, empty_row])
    expect shop.ann.open_tab("/games/{shop.game_id}").is_visible("Torch would go unawarded")
  })
}

test "a finished game shows each quarter's result, and no holder" {
  play(() => {
    shop = shop_with_rows()
    shop.play_quarters([empty_row, bos_row, anns_row, empty_row])
    tab = shop.ann.open_tab("/games/{shop.game_id}")
    expect tab.texts(css(".quarters div > *")) == [
      "Unclaimed, passed on", "Tape",
      "bo", "Tape and Wrench",
      "ann", "Cutter",
      "Unclaimed, not awarded", "Torch",
    ]
    Draw { away, home } = shop.draw()
    expect tab.texts(css(".quarters .number")) == [
      "{away[2]}–{home[0]}",
      "{10 + away[1]}–{10 + home[0]}",
      "{20 + away[0]}–{20 + home[0]}",
      "{30 + away[2]}–{30 + home[0]}",
    ]
    expect look_at(tab, away[1], home[0]).ends_with("bo, 2nd quarter's square")
    expect tab.texts(css(".square .ended")) == ["Q3", "Q2", "Q1 Q4"]
    expect tab.texts(css(".winner .name")) == ["ann", "bo"]
    expect tab.is_visible("Final") and tab.count(css(".leading, .field-goal, .next-scores")) == 0
  })
}

test "the TV view follows a game from its claims to its score" {
  play(() => {
    (manager, ann) = (signed_in("manager"), new_customer("ann"))
    id = new_game(manager)
    claim_all(ann, id, [12])
    tv = ann.open_tab("/games/{id}/tv")
    expect tv.is_visible("99 squares left") and tv.count(css(".square.marked")) == 0
    lock_grid(manager, id)
    correct_to(manager, id, [(10, 7)])
    wait(1s)
    expect tv.texts(css(".side")) == ["Packers 10", "Bears 7"]
  })
}
