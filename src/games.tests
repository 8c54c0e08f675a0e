import test_tabs { BrowserTab, css }
import server/saved_state
import server/scenarios { TestClient, anonymous, wait }
import ../share/details { Teams }
import ./main { play }
import ./roles { Role }
import ./state { Claim }
import ./helpers/accounts { invited, new_customer, signed_in }
import ./helpers/grids {
  claim_all, delete_game, edit_game, later_game, lock_grid, new_game, sample_details,
}
import ./helpers/scores { finish_quarter }
import ./helpers/shop { new_shop }

test "only the manager sets up a game, and a visitor can't see it" with scenarios {
  play(() => {
    for other in [new_customer("ann"), invited("sam", :staff).0] {
      expect new_game(other) fails e and e.message.contains("Only the counter manager")
    }

    _ = new_game(signed_in("manager"))
    expect anonymous().send(Server.games.list(none)) fails e and e.kind is :signed_out
  })
}

test "a game needs two different teams, and a kickoff that's still to come" with scenarios {
  play(() => {
    derby = Details { ..sample_details(), teams: Teams { home: "Bears", away: "BEARS " } }
    expect signed_in("manager").send(Server.games.create(derby)) fails e
      and e.message == "The two teams need different names."

    wait(168h)
    expect new_game(signed_in("manager")) fails e and e.message == "That time has already passed."
  })
}

test "the second page of finished games starts where the first one ends" with scenarios {
  play(() => {
    (manager, ann) = (signed_in("manager"), new_customer("ann"))
    for week in 1..=26 {
      id = manager.send(Server.games.create(Details { ..sample_details(), title: "Week {week}" }))
      finish_game(manager, ann, id)
    }

    first = manager.send(Server.games.list(none))
    expect first.games.size == 24 and first.games[23].details.title == "Week 3"
    second = manager.send(Server.games.list(first.next))
    expect second.games.map(game => game.details.title) == ["Week 2", "Week 1"]
  })
}

fn finish_game(manager: TestClient, customer: TestClient, id: Str) {
  claim_all(customer, id, [1])
  lock_grid(manager, id)
  for _ in 0..4 { finish_quarter(manager, id) }
}

test "every unfinished game is on the first page, and each game is on just one page"
    with scenarios {
  play(() => {
    (manager, ann) = (signed_in("manager"), new_customer("ann"))
    ids = List.filled_by(30, _ => new_game(manager))
    finished = each(ids[..0].list(), ids[..25].list(), ids[5..].list(), ids[2..26].list())
    for id in finished { finish_game(manager, ann, id) }

    var page = ann.send(Server.games.list(none))
    var listed = page.games.map(game => game.id)
    expect ids.all(id => finished.has(id) or listed.has(id))
    while page.next is not none {
      page = ann.send(Server.games.list(page.next))
      listed += page.games.map(game => game.id)
    }

    expect listed.sorted() == ids.sorted()
  })
}

test "a customer sees that there's no game, and then the new one" with scenarios, test_tabs {
  play(() => {
    tab = new_customer("ann").open_tab("/")
    expect tab.has_text(css("main"), "There's no game yet.")
    _ = new_game(signed_in("manager"))
    wait(1s)
    expect tab.texts(css("h3")) == ["Packers at Bears"]
  })
}

test "the manager sets up a game, edits it and deletes it" with scenarios, test_tabs {
  play(() => {
    tab = signed_in("manager").open_tab("/")
    tab.click("Set up a game")
    tab.type("Away team", "Lions")
    tab.type("Home team", "lions")
    tab.type("Title", "Week 12")
    tab.type("Kickoff", "2027-03-07T13:00")
    for quarter in ["1st", "2nd", "3rd", "4th"] { tab.type("{quarter} quarter", "{quarter} hat") }
    tab.click("Open the grid")
    expect tab.is_visible("The two teams need different names.")
    tab.type("Home team", "Bears")
    tab.click("Open the grid")
    expect tab.texts(css("h1")) == ["Lions at Bears"]
    expect tab.is_visible("Week 12 · Mar 7, 2027, 1:00 PM")
    expect tab.texts(css(".prizes")) == ["1st hat", "2nd hat", "3rd hat", "4th hat"]

    tab.click("Edit")
    expect tab.value("Squares for each customer") == "5"
    tab.type("Squares for each customer", "0")
    tab.click("Save")
    expect tab.is_visible("Choose from 1 to 100 squares.")
    tab.type("Squares for each customer", "2")
    tab.type("Away team", "Vikings")
    tab.click("Save")
    expect tab.texts(css("h1")) == ["Vikings at Bears"]

    tab.click("Edit")
    tab.click("Delete this game")
    tab.click("Delete")
    expect tab.address() == "/" and tab.has_text(css("main"), "There's no game yet.")
  })
}

test "a screen that's out of date can't overwrite or delete an edited game" with scenarios {
  play(() => {
    manager = signed_in("manager")
    id = new_game(manager)
    seen = manager.send(Server.games.setup(id))
    edit_game(manager, id, details => details.allowance = 9)

    late_edit = Edit.of(seen.details, Details { ..seen.details, title: "Week 1" })
    expect manager.send(Server.games.update(id, late_edit)) fails e and e.kind is :invalid
    expect manager.send(Server.games.delete(Seen.of(seen))) fails e
      and e.code == "changed_elsewhere"
    expect manager.send(Server.games.usual_allowance()) == 9
  })
}

test "a game can be edited after its kickoff, but not moved into the past" with scenarios {
  play(() => {
    id = new_game(signed_in("manager"))
    wait(168h)
    manager = signed_in("manager")
    edit_game(manager, id, details => details.allowance = 9)
    expect edit_game(manager, id, details => details.kickoff = details.kickoff + 1h) fails e
      and e.message == "That time has already passed."
  })
}

// A running server locks such a grid at once, so a scene can't get in between.
test "a game's terms are already fixed between its closing time and its lock" {
  saved = Details { ..sample_details(), closing_time: Moment.epoch() }
  var db = State {}, tx = saved_state.fake_tx("max", Moment.epoch(), Role.manager.rank())
  db.games.insert("game", Game { details: saved })
  db.squares.insert(("game", 7), Claim { owner_id: "ann" })
  changed = each(Details { ..saved, closing_time: none }, Details { ..saved, allowance: 9 })
  expect update(edit db, edit tx, "game", Edit.of(saved, changed)) fails _
  seen = Seen.of(Setup { id: "game", details: saved, is_locked: false })
  expect delete(edit db, edit tx, seen) fails _
  _ = update(edit db, edit tx, "game", Edit.of(saved, Details { ..saved, title: "The replay" }))
}

test "the first screen has 24 finished games, and links to the older ones and back"
    with scenarios, test_tabs {
  play(() => {
    (manager, ann) = (signed_in("manager"), new_customer("ann"))
    for week in 1..=25 {
      finish_game(manager, ann, later_game(manager, "Week {week}", week))
    }

    tab = ann.open_tab("/")
    newest: List<Text> = List.filled_by(24, i => "Week {25 - i}")
    expect titles(tab) == newest and not tab.is_visible("Newest games")
    tab.click("Older games")
    expect titles(tab) == ["Week 1"] and not tab.is_visible("Older games")
    tab.click("Newest games")
    expect titles(tab) == newest
  })
}

fn titles(tab: BrowserTab) -> List<Text> {
  tab.texts(css(".game-card h3 + p")).map(line => Text(line.cut_text(" · ").0))
}

test "a board whose game is deleted says so, and leads back to the games"
    with scenarios, test_tabs {
  play(() => {
    shop = new_shop()
    address: Text = "/games/{shop.game_id}"
    watching = shop.ann.open_tab(address)
    expect watching.is_visible("Square 1, free")
    delete_game(shop.manager, shop.game_id)
    wait(2s)
    for tab in [watching, shop.ann.open_tab(address)] {
      expect tab.is_visible("That game isn't here. It may have been deleted.")
      tab.click("Go to the games")
      expect tab.address() == "/" and tab.texts(css("h1")) == ["Games"]
    }
  })
}
