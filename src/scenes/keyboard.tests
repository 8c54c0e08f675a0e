import test_tabs { css, role }
import server/scenarios { wait }
import ../board { row_game }
import ../main { play }
import ../helpers/grids { new_game }

with scenarios, test_tabs

test "a keyboard can find out which play each next score is" {
  play(() => {
    game = row_game()
    tab = game.ann.open_tab("/games/{game.id}")
    tab.focus(css("#square-1"))
    tab.press("tab")
    wait(1s)
    expect tab.texts(role(:tooltip)) == ["Field goal"]
  })
}

test "every tooltip on every screen is on something that the Tab key reaches" {
  play(() => {
    game = row_game()
    game.play_out(["ann"])
    (locked, open) = ("/games/{game.id}", "/games/{new_game(game.manager)}")
    for_all: List<Text> = [
      "/",
      copy locked,
      "{locked}/tv",
      copy open,
      "{open}/tv",
      "/prizes",
      "/account",
    ]
    for_manager = for_all + ["/new-game", "{open}/edit", "/prize-desk", "/people"]
    for (person, addresses) in [(copy game.ann, for_all), (copy game.manager, for_manager)] {
      tab = person.open_tab("/")
      for address in addresses {
        tab.visit(address)
        expect tab.texts(css(`[data-tip]:not(a):not(button):not([tabindex="0"])`)) == []
      }
    }
  })
}
