import test_tabs { css }
import server/scenarios { wait }
import ../board { RowGame, row_game }
import ../main { play }
import ../people { invited }
import ../profile { take_name }
import ../scoring { correct_to }

with scenarios, test_tabs

test "staff can't pass their correction off as the manager's by taking that name" {
  play(() => {
    (game, (sam, _)) = (row_game(), invited("sam", :staff))
    correct_to(sam, game.id, [(3, 0)])
    take_name(sam, "Counter manager")
    office = game.manager.open_tab("/games/{game.id}")
    expect office.texts(css(".score-log li"))[0].contains("sam@example.com")
  })
}
