import test_tabs { css }
import server/scenarios { wait }
import ../board { row_game }
import ../main { play }
import ../helpers/accounts { invited, set_phone_call }

with scenarios, test_tabs

test "a winner is told, staff hand the prize over, and both screens follow" {
  play(() => {
    game = row_game()
    _ = game.ann.send(set_phone_call(game.ann, "555 0142"))
    game.play_out(["nobody", "ann", "bo", "ann"])
    (phone, till) = (game.ann.open_tab("/"), invited("sam", :staff).0.open_tab("/"))
    expect phone.has_text(css(".alert"), "at the counter: Tape, Wrench, and Torch.")
    expect not phone.is_visible("Prize desk")

    till.click("Prize desk")
    expect till.is_visible("3 wins are waiting to be collected.")
    expect till.texts(css("tbody strong")) == ["ann", "bo", "ann"]
    expect till.texts(css("tbody a")) == [2, 3, 4].map(quarter => "Packers at Bears, Q{quarter}")
    expect till.texts(css("tbody strong + small"))[..2]
      == ["ann@example.com · 555 0142", "bo@example.com"]
    till.click("Hand over Tape and Wrench to ann")
    till.click("Hand it over")
    expect till.is_visible("2 wins are waiting to be collected.")
      and till.is_visible("sam · Mar 1, 2027")
    expect till.texts(css("tbody strong")) == ["bo", "ann", "ann"]

    wait(2s)
    expect phone.has_text(css(".alert"), "at the counter: Torch.")
    phone.click("Your prizes")
    expect phone.texts(css("main li strong")) == ["Tape and Wrench", "Torch"]
    expect phone.texts(css("main li .badge")) == ["Collected Mar 1, 2027", "Waiting at the counter"]

    office = game.manager.open_tab("/prize-desk")
    office.click("Undo handing Tape and Wrench to ann")
    office.click("Undo it")
    wait(2s)
    expect till.is_visible("3 wins are waiting to be collected.")
  })
}

test "both lists say so when nobody has won, and a customer is kept from the desk" {
  play(() => {
    game = row_game()
    expect game.manager.open_tab("/prize-desk").is_visible("Nobody has won a quarter yet.")
    tab = game.ann.open_tab("/prizes")
    expect tab.has_text(css("main"), "Nothing yet.")
    tab.visit("/prize-desk")
    expect tab.is_visible("Only the counter staff can hand over prizes.")
  })
}
