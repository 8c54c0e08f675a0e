import test_tabs { css }
import server/scenarios { wait }
import ../main { play }
import ../people
import ../helpers/accounts { id_of, take_name }
import ../helpers/handovers { hand_over_call }
import ../helpers/scores { correct_to, finish_quarter, land_on }
import ../helpers/shop { anns_row, shop_with_rows }

with scenarios, test_tabs

test "staff can't pass their correction off as the manager's by taking that name" {
  play(() => {
    shop = shop_with_rows()
    correct_to(shop.sam, shop.game_id, [(3, 0)])
    take_name(shop.sam, "Counter manager")
    office = shop.manager.open_tab("/games/{shop.game_id}")
    expect office.texts(css(".score-log li"))[0].contains("sam@example.com")
  })
}

test "staff can tell who entered each score and handed each prize over, whatever became of them" {
  play(() => {
    shop = shop_with_rows()
    sam_id = id_of(shop.sam)
    (office, phone) =
      (shop.manager.open_tab("/games/{shop.game_id}"), shop.ann.open_tab("/games/{shop.game_id}"))
    fate = each("renamed before", "renamed after", "demoted", "disabled")
    if fate == "renamed before" { take_name(shop.sam, "Counter manager") }
    land_on(shop.manager, shop.game_id, [anns_row])
    finish_quarter(shop.sam, shop.game_id)
    shop.sam.send(hand_over_call(shop.ann))
    if fate == "demoted" { shop.manager.send(Server.people.set_role(sam_id, :customer)) }
    take_name(shop.sam, "Counter manager")
    if fate == "disabled" { shop.manager.send(Server.people.set_disabled(sam_id, true)) }

    wait(3s)
    expect office.texts(css(".score-log .email"))
      == ["sam@example.com", "manager@example.com", "manager@example.com"]
    office.click("Prize desk")
    expect office.texts(css("tbody .email")) == ["ann@example.com", "sam@example.com"]

    // Customers get no addresses, since the author may be a customer by now.
    phone.click("Your prizes")
    expect not phone.received_text().contains("@example.com")
  })
}

test "a correction can't be buried under later ones" {
  set_time_limit(2m)
  play(() => {
    shop = shop_with_rows()
    correct_to(shop.manager, shop.game_id, [(77, 0)])
    for i in 0..500 { correct_to(shop.manager, shop.game_id, [(i % 2, 0)]) }
    tab = shop.ann.open_tab("/games/{shop.game_id}")
    expect tab.count(css(".score-log li")) == 500
    tab.click("Earlier entries")
    expect tab.texts(css(".score-log .event"))
      == ["Corrected to 77–0", "Grid locked and digits drawn"]
    expect tab.is_disabled("Earlier entries")
    tab.click("Latest entries")
    expect tab.count(css(".score-log li")) == 500
  })
}
