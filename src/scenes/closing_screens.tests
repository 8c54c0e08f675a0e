// Setting a closing time, and what the screens say of it.
import test_tabs { BrowserTab, css }
import server/scenarios { TestClient, wait }
import ../games
import ../helpers/accounts { new_customer }
import ../helpers/calendar { on_sunday, sunday, wait_until }
import ../helpers/grids { claim_all, game_closing_at }

with scenarios, test_tabs

fn filled_in_form(manager: TestClient) -> BrowserTab {
  tab = manager.open_tab("/new-game")
  tab.type("Away team", "Packers")
  tab.type("Home team", "Bears")
  tab.type("Title", "Week 12")
  tab.type("Kickoff", "2027-03-07T18:00")
  for quarter in ["1st", "2nd", "3rd", "4th"] { tab.type("{quarter} quarter", "Hat") }
  tab
}

fn saved_closing_times(manager: TestClient) -> List<Moment?> {
  manager.send(Server.games.list(none)).games.map(game => game.details.closing_time)
}

test "a new game closes at its kickoff, unless the manager chooses otherwise" {
  on_sunday("16:00", manager => {
    filled_in_form(manager).click("Open the grid")
    expect saved_closing_times(manager) == [some(sunday("18:00"))]
  })
}

test "the manager can choose another closing time or none, and the last choice counts" {
  on_sunday("16:00", manager => {
    tab = filled_in_form(manager)
    tab.type("Claims close", "At another time")
    tab.type("Closing time", "2027-03-07T18:01")
    tab.click("Open the grid")
    expect tab.is_visible("The closing time can't be later than the kickoff.")
    tab.type("Closing time", "2027-03-07T17:30")
    (choice, saved): (Text?, Moment?) = each(
      (none, some(sunday("17:30"))),
      (some("At kickoff"), some(sunday("18:00"))),
      (some("When I lock the grid"), none),
    )
    if choice is some(label) { tab.type("Claims close", label) }
    tab.click("Open the grid")
    expect saved_closing_times(manager) == [saved]
  })
}

// The list of games, the board and the TV view.
fn open_screens(viewer: TestClient, id: Str) -> List<BrowserTab> {
  [viewer.open_tab("/"), viewer.open_tab("/games/{id}"), viewer.open_tab("/games/{id}/tv")]
}

test "the card, the board and the TV show the closing time until the grid locks itself" {
  on_sunday("17:29", manager => {
    (id, ann) = (game_closing_at(manager, "17:30"), new_customer("ann"))
    claim_all(ann, id, [1])
    screens = open_screens(ann, id)
    for tab in screens {
      expect tab.has_text(css("main"), "Claims close Mar 7, 2027, 5:30 PM")
    }

    wait_until(sunday("17:31"))
    for tab in screens {
      expect tab.is_visible("Digits drawn") and not tab.has_text(css("main"), "Claims close Mar")
    }
  })
}

test "a grid that closed with no claims says why, until the manager opens it again" {
  on_sunday("17:29", manager => {
    id = game_closing_at(manager, "17:30")
    [list, board, tv] = open_screens(new_customer("ann"), id) else never
    wait_until(sunday("17:31"))
    expect list.is_visible("Claims closed") and list.is_visible("Nobody claimed a square in time")
    for tab in [copy board, tv] {
      expect tab.has_text(css("main"), "Nobody had claimed a square by the closing time")
    }

    expect not board.is_visible("Pick one at random")
    expect not manager.open_tab("/games/{id}").is_visible("Lock the grid")

    office = manager.open_tab("/games/{id}/edit")
    later = each(some(sunday("17:50")), none)
    if later is none {
      office.click("Remove the closing time")
    } else {
      office.type("Closing time", "2027-03-07T17:50")
    }

    office.click("Save")
    expect saved_closing_times(manager) == [later]
    wait(2s)
    board.click("Square 7, free")
    expect board.is_visible("Square 7, ann")
  })
}

const stays_put = "Moving the kickoff doesn't move the closing time."

test "the edit form says that the kickoff doesn't move the closing time, and it doesn't" {
  on_sunday("17:58", manager => {
    (id, ann) = (game_closing_at(manager, "18:00"), new_customer("ann"))
    claim_all(ann, id, [1])
    tab = manager.open_tab("/games/{id}/edit")
    expect tab.is_visible(stays_put)
    tab.type("Kickoff", "2027-03-08T18:00")
    tab.click("Save")
    expect tab.is_visible("Championship Sunday · Mar 8, 2027, 6:00 PM")
    expect tab.has_text(css("main"), "Claims close Mar 7, 2027, 6:00 PM")

    tab.click("Edit")
    wait_until(sunday("18:01"))
    expect claim_all(ann, id, [2]) fails e and e.message.contains("Claims have closed")
    expect not tab.is_visible(stays_put)
  })
}

test "the edit form says so for a grid that closed empty, but not without a closing time" {
  on_sunday("17:29", manager => {
    id = game_closing_at(manager, "17:30")
    wait_until(sunday("17:31"))
    tab = manager.open_tab("/games/{id}/edit")
    expect tab.is_visible(stays_put)
    tab.click("Remove the closing time")
    expect not tab.is_visible(stays_put)
  })
}

test "how it works tells of the closing time and the mail" {
  on_sunday("16:00", manager => {
    tab = manager.open_tab("/")
    expect tab.has_text(css(".how"), "The grid locks at its closing time")
    expect tab.has_text(css(".how"), "You can turn these emails off")
  })
}
