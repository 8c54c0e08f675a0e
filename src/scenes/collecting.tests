import test_tabs { css }
import server/scenarios { wait }
import ../main { play }
import ../helpers/accounts { set_phone_call }
import ../helpers/shop { anns_row, bos_row, empty_row, shop_with_rows }

with scenarios, test_tabs

test "a winner is told, staff hand the prize over, and both screens follow" {
  play(() => {
    shop = shop_with_rows()
    _ = shop.ann.send(set_phone_call(shop.ann, "555 0142"))
    shop.play_quarters([empty_row, anns_row, bos_row, anns_row])
    (phone, till) = (shop.ann.open_tab("/"), shop.sam.open_tab("/"))
    expect phone.has_text(css(".alert"), "at the counter: Tape, Wrench, and Torch.")
    expect not phone.is_visible("Prize desk")

    till.click("Prize desk")
    expect till.is_visible("3 wins are waiting to be collected.")
    expect till.texts(css("tbody strong")) == ["ann", "bo", "ann"]
    expect till.texts(css("tbody a")) == [2, 3, 4].map(quarter => "Packers at Bears, Q{quarter}")
    expect till.texts(css("tbody strong + small"))[..2]
      == ["ann@example.com · 555 0142", "bo@example.com"]
    till.click("Hand over Tape and Wrench to ann")
    till.click("Hand it over")
    expect till.is_visible("2 wins are waiting to be collected.")
      and till.is_visible("sam · Mar 1, 2027")
    expect till.texts(css("tbody strong")) == ["bo", "ann", "ann"]

    wait(2s)
    expect phone.has_text(css(".alert"), "at the counter: Torch.")
    phone.click("Your prizes")
    expect phone.texts(css("main li strong")) == ["Tape and Wrench", "Torch"]
    expect phone.texts(css("main li .badge")) == ["Collected Mar 1, 2027", "Waiting at the counter"]

    office = shop.manager.open_tab("/prize-desk")
    office.click("Undo handing Tape and Wrench to ann")
    office.click("Undo it")
    wait(2s)
    expect till.is_visible("3 wins are waiting to be collected.")
  })
}

test "both lists say so when nobody has won, and a customer is kept from the desk" {
  play(() => {
    shop = shop_with_rows()
    expect shop.manager.open_tab("/prize-desk").is_visible("Nobody has won a quarter yet.")
    tab = shop.ann.open_tab("/prizes")
    expect tab.has_text(css("main"), "Nothing yet.")
    tab.visit("/prize-desk")
    expect tab.is_visible("Only the counter staff can hand over prizes.")
  })
}
