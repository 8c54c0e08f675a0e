import test_tabs { css }
import time
import server/scenarios { TestClient, anonymous, wait }
import ../share/details { Prizes, Teams }
import ./account { joined, signed_in }
import ./main { play }
import ./people { invited }

// A scene starts on the Monday before this game.
pub fn sample_details() -> Details {
  Details {
    title: "Championship Sunday",
    teams: Teams { home: "Bears", away: "Packers" },
    kickoff: time.parse("2027-03-07T18:00:00Z") else never,
    allowance: 3,
    prizes: Prizes { first: "Tape", second: "Wrench", third: "Cutter", fourth: "Torch" },
  }
}

pub fn new_game(manager: TestClient) -> Text { manager.send(Server.games.create(sample_details())) }

test "only the manager sets up a game, and a visitor can't see it" with scenarios {
  play(() => {
    for other in [joined("ann"), invited("sam", :staff).0] {
      expect new_game(other) fails e and e.message.contains("Only the counter manager")
    }

    _ = new_game(signed_in("manager"))
    expect anonymous().send(Server.games.list(none)) fails e and e.kind is :signed_out
  })
}

test "a game needs two different teams, and a kickoff that's still to come" with scenarios {
  play(() => {
    derby = Details { ..sample_details(), teams: Teams { home: "Bears", away: "BEARS " } }
    expect signed_in("manager").send(Server.games.create(derby)) fails e
      and e.message == "The two teams need different names."

    wait(168h)
    expect new_game(signed_in("manager")) fails e and e.message == "That time has already passed."
  })
}

test "the second page of games starts where the first one ends" with scenarios {
  play(() => {
    manager = signed_in("manager")
    for week in 1..=26 {
      _ = manager.send(Server.games.create(Details { ..sample_details(), title: "Week {week}" }))
    }

    first = manager.send(Server.games.list(none))
    expect first.games.size == 24 and first.games[23].details.title == "Week 3"
    second = manager.send(Server.games.list(first.next))
    expect second.games.map(game => game.details.title) == ["Week 2", "Week 1"]
  })
}

test "a customer sees that there's no game, and then the new one" with scenarios, test_tabs {
  play(() => {
    tab = joined("ann").open_tab("/")
    expect tab.has_text(css("main"), "There's no game yet.")
    _ = new_game(signed_in("manager"))
    wait(1s)
    expect tab.texts(css("h3")) == ["Packers at Bears"]
  })
}
