// Copying another game's squares from the board.
import test_tabs { BrowserTab, css }
import server/scenarios { wait }
import ../copying
import ../games
import ../main { play }
import ../people
import ../helpers/accounts { invited, listed_id, set_disabled, signed_in }
import ../helpers/grids { claim_all, delete_game, later_game }
import ../helpers/regulars { two_weeks, usual_squares }
import ../helpers/shop { Shop }

with scenarios, test_tabs

const offer = "Copy squares from another game"

fn open_picker(shop: Shop) -> BrowserTab {
  tab = shop.manager.open_tab("/games/{shop.game_id}")
  tab.click(offer)
  tab
}

fn pick(tab: BrowserTab, title: Str) { tab.click(css("[role=option] strong", text: title)) }

fn summary(tab: BrowserTab) -> List<Text> { tab.texts(css("dialog hgroup > *")) }

test "the manager confirms a copy and is told how it went, and an open board shows it" {
  play(() => {
    (shop, _) = two_weeks()
    (phone, office) = (shop.ann.open_tab("/games/{shop.game_id}"), open_picker(shop))
    pick(office, "Week 1")
    office.click(css(".confirm button", text: "Cancel"))
    expect shop.owners().is_empty()

    pick(office, "Week 1")
    office.click("Copy the squares")
    expect summary(office) == ["5 squares were added", "None was left out."]
    office.click("Done")
    wait(1s)
    for tab in [phone, office] {
      for held in ["1, ann", "2, bo", "3, cy", "12, ann", "100, di"] {
        expect tab.is_visible("Square {held}")
      }
    }
  })
}

test "each square that's left out is listed with whom it was for and why, even after a lock" {
  play(() => {
    (shop, _) = two_weeks()
    claim_all(shop.ann, shop.game_id, [98, 99])
    claim_all(signed_in("ed"), shop.game_id, [2])
    shop.manager.send(Server.people.set_role(listed_id(shop.sam, "cy"), :staff))
    set_disabled(shop.manager, "di", true)
    office = open_picker(shop)
    pick(office, "Week 1")
    office.click("Copy the squares")
    shop.lock()
    wait(2s)
    expect summary(office) == ["1 square was added", "4 were left out."]
    expect office.texts(css("dialog tbody td")) == [
      "2", "bo bo@example.com", "ed (ed@example.com) already has it.",
      "3", "cy cy@example.com", "They're on the staff now.",
      "12", "ann ann@example.com", "They've reached this game's allowance.",
      "100", "di di@example.com", "Their account is disabled.",
    ]
    office.click("Done")
    expect not office.is_visible(offer)
  })
}

test "the report arrives though the copy is slow or its reply is lost" {
  play(() => {
    (shop, _) = two_weeks()
    office = open_picker(shop)
    pick(office, "Week 1")
    office.set_network(each(:lost_reply(1), :late_request(5s)))
    office.click("Copy the squares")
    if summary(office).is_empty() { office.press("escape") }
    wait(20s)
    expect summary(office) == ["5 squares were added", "None was left out."]
    expect shop.owners() == usual_squares
  })
}

test "neither staff nor customers are offered the copy" {
  play(() => {
    (shop, _) = two_weeks()
    for other in [copy shop.sam, copy shop.ann] {
      tab = other.open_tab("/games/{shop.game_id}")
      expect tab.is_visible("Square 1, free") and not tab.is_visible(offer)
      expect other.send(Server.copying.sources(shop.game_id)) fails e and e.kind is :forbidden
    }
  })
}

test "other games with claims are offered by kickoff, and one that's then deleted is refused" {
  play(() => {
    (shop, _) = two_weeks()
    (other, _) = invited("max", :manager)
    (thursday, _) = (later_game(other, "Thursday", 4), later_game(other, "Week 3", 14))
    claim_all(signed_in("ed"), thursday, [7])
    office = open_picker(shop)
    expect office.texts(css("[role=option]")) == [
      "Thursday Packers at Bears · Mar 11, 2027, 6:00 PM",
      "Week 1 Packers at Bears · Mar 7, 2027, 6:00 PM",
    ]

    pick(office, "Thursday")
    delete_game(other, thursday)
    wait(2s)
    office.click("Copy the squares")
    expect office.is_visible("That game is gone, so nothing was copied.")
    expect shop.owners().is_empty() and office.count(css("[role=option]")) == 1
  })
}

test "the offer goes by kickoff and not by when a game was set up, and never has the game itself" {
  play(() => {
    (shop, _) = two_weeks()
    claim_all(signed_in("ed"), shop.game_id, [7])
    for (title, days_later) in [("Week 3", 14), ("Friday", -2), ("Thursday", 4)] {
      claim_all(signed_in("ed"), later_game(shop.manager, title, days_later), [7])
    }

    office = open_picker(shop)
    expect office.texts(css("[role=option] strong")) == ["Week 3", "Thursday", "Week 1", "Friday"]
    office.type("Game to copy from", "week")
    expect office.texts(css("[role=option] strong")) == ["Week 3", "Week 1"]
  })
}

test "with no other game to copy from, the manager is told so" {
  play(() => {
    manager = signed_in("manager")
    office = manager.open_tab("/games/{later_game(manager, "Week 1", 0)}")
    office.click(offer)
    expect office.is_visible("No other game has any claims.")
    office.click("Cancel")
    expect office.count(css("dialog")) == 0
  })
}
