// What staff are told before they reopen a quarter.
import test_tabs { css }
import server/scenarios { wait }
import ../board { row_game }
import ../main { play }
import ../people { invited }
import ../scoring { correct_to, finish_quarter, score, seen_score, totals }

with scenarios, test_tabs

const pointer = "To fix how that quarter ended, use “Correct the score” instead."

test "reopening warns that the total will take the place of the quarter's score" {
  play(() => {
    game = row_game()
    finish_quarter(game.manager, game.id)
    correct_to(game.manager, game.id, [(9, 8), (19, 13)])
    till = invited("sam", :staff).0.open_tab("/games/{game.id}")
    till.click("Reopen Q1")
    expect till.texts(css("dialog p")) == [
      "It ended at Packers 9, Bears 8, and has no winner until it's ended again. The total is now Packers 19, Bears 13, which will take the place of that score. {pointer}",
    ]
    till.click("Cancel")
    expect totals(game.ann, game.id) == "9-8 19-13"

    for _ in 0..3 { finish_quarter(game.manager, game.id) }
    till.reload()
    till.click("Reopen Q4")
    expect till.texts(css("dialog p"))
      == ["It ended at Packers 19, Bears 13, and has no winner until it's ended again."]
  })
}
