import test_tabs { css, role }
import server/scenarios { wait }
import ../main { play }
import ../helpers/grids { new_game }
import ../helpers/shop { anns_row, shop_with_rows }

with scenarios, test_tabs

test "a keyboard can find out which play each next score is" {
  play(() => {
    shop = shop_with_rows()
    tab = shop.ann.open_tab("/games/{shop.game_id}")
    tab.focus(css("#square-1"))
    tab.press("tab")
    wait(1s)
    expect tab.texts(role(:tooltip)) == ["Field goal"]
  })
}

test "every tooltip on every screen is on something that the Tab key reaches" {
  play(() => {
    shop = shop_with_rows()
    shop.play_quarters([anns_row])
    (locked, open) = ("/games/{shop.game_id}", "/games/{new_game(shop.manager)}")
    for_all: List<Text> = [
      "/",
      copy locked,
      "{locked}/tv",
      copy open,
      "{open}/tv",
      "/prizes",
      "/account",
    ]
    for_manager = for_all + ["/new-game", "{open}/edit", "/prize-desk", "/people"]
    for (person, addresses) in [(copy shop.ann, for_all), (copy shop.manager, for_manager)] {
      tab = person.open_tab("/")
      for address in addresses {
        tab.visit(address)
        expect tab.texts(css(`[data-tip]:not(a):not(button):not([tabindex="0"])`)) == []
      }
    }
  })
}
