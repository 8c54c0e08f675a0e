import test_tabs { css }
import server/scenarios { wait }
import ../board { row_game }
import ../main { play }
import ../people
import ../helpers/accounts { invited, take_name }
import ../helpers/handovers { hand_over_call }
import ../helpers/scores { correct_to, finish_quarter }

with scenarios, test_tabs

test "staff can't pass their correction off as the manager's by taking that name" {
  play(() => {
    (game, (sam, _)) = (row_game(), invited("sam", :staff))
    correct_to(sam, game.id, [(3, 0)])
    take_name(sam, "Counter manager")
    office = game.manager.open_tab("/games/{game.id}")
    expect office.texts(css(".score-log li"))[0].contains("sam@example.com")
  })
}

test "staff can tell who entered each score and handed each prize over, whatever became of them" {
  play(() => {
    (game, (sam, sam_id)) = (row_game(), invited("sam", :staff))
    (office, phone) =
      (game.manager.open_tab("/games/{game.id}"), game.ann.open_tab("/games/{game.id}"))
    fate = each("renamed before", "renamed after", "demoted", "disabled")
    if fate == "renamed before" { take_name(sam, "Counter manager") }
    game.land_on(["ann"])
    finish_quarter(sam, game.id)
    sam.send(hand_over_call(game.ann))
    if fate == "demoted" { game.manager.send(Server.people.set_role(sam_id, :customer)) }
    take_name(sam, "Counter manager")
    if fate == "disabled" { game.manager.send(Server.people.set_disabled(sam_id, true)) }

    wait(3s)
    expect office.texts(css(".score-log .email"))
      == ["sam@example.com", "manager@example.com", "manager@example.com"]
    office.click("Prize desk")
    expect office.texts(css("tbody .email")) == ["sam@example.com"]

    // Customers get no addresses, since the author may be a customer by now.
    phone.click("Your prizes")
    expect not phone.received_text().contains("@example.com")
  })
}

test "a correction can't be buried under later ones" {
  set_time_limit(2m)
  play(() => {
    game = row_game()
    correct_to(game.manager, game.id, [(77, 0)])
    for i in 0..500 { correct_to(game.manager, game.id, [(i % 2, 0)]) }
    tab = game.ann.open_tab("/games/{game.id}")
    expect tab.count(css(".score-log li")) == 500
    tab.click("Earlier entries")
    expect tab.texts(css(".score-log .event"))
      == ["Corrected to 77–0", "Grid locked and digits drawn"]
    expect tab.is_disabled("Earlier entries")
    tab.click("Latest entries")
    expect tab.count(css(".score-log li")) == 500
  })
}
