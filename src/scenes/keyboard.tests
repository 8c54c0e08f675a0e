import test_tabs { css, role }
import server/scenarios { wait }
import ../board { RowGame, row_game }
import ../main { play }

with scenarios, test_tabs

test "a keyboard can find out which play each next score is" {
  play(() => {
    game = row_game()
    tab = game.ann.open_tab("/games/{game.id}")
    tab.focus(css("#square-1"))
    tab.press("tab")
    wait(1s)
    expect tab.texts(role(:tooltip)) == ["Field goal"]
  })
}
