// What staff are told before they reopen a quarter.
import test_tabs { css }
import server/scenarios { wait }
import ../board { row_game }
import ../main { play }
import ../helpers/accounts { invited }
import ../helpers/scores { correct_to, finish_quarter, score, seen_score, totals }

with scenarios, test_tabs

const pointer = "To fix how that quarter ended, use “Correct the score” instead."

test "reopening warns that the total will take the place of the quarter's score" {
  play(() => {
    game = row_game()
    finish_quarter(game.manager, game.id)
    correct_to(game.manager, game.id, [(9, 8), (19, 13)])
    till = invited("sam", :staff).0.open_tab("/games/{game.id}")
    till.click("Reopen Q1")
    expect till.texts(css("dialog p")) == [
      "It ended at Packers 9, Bears 8, and has no winner until it's ended again. The total is now Packers 19, Bears 13, which will take the place of that score. {pointer}",
    ]
    till.click("Cancel")
    expect totals(game.ann, game.id) == "9-8 19-13"

    for _ in 0..3 { finish_quarter(game.manager, game.id) }
    till.reload()
    till.click("Reopen Q4")
    expect till.texts(css("dialog p"))
      == ["It ended at Packers 19, Bears 13, and has no winner until it's ended again."]
  })
}

type Step = Int where 0 <= it <= 2
type Ended = Int where 1 <= it <= 4

// Points that are entered once the question has been worded. Sam's own were sent before he asked.
type Late = nobodys | colleagues | sams_own

test "reopening never replaces a score that the question didn't say it would" (
  ended: Ended,
  gains: [(Step, Step); 4],
  late: Late,
) {
  set_time_limit(5m)
  play(() => {
    game = row_game()
    for i, (away, home) in gains {
      if i > ended { break }
      if away > 0 { score(game.manager, game.id, :away, away) }
      if home > 0 { score(game.manager, game.id, :home, home) }
      if i < ended { finish_quarter(game.manager, game.id) }
    }

    till = invited("sam", :staff).0.open_tab("/games/{game.id}")
    was = seen_score(game.ann, game.id).value.sheet.scores[ended - 1]
    is_late = ended < 4 and late is not :nobodys
    if is_late and late is :sams_own {
      till.set_network(:late_request(2s))
      till.click("Bears +7")
      wait(1s)
      till.set_network(:ok)
    }

    till.click("Reopen Q{ended}")
    question = till.texts(css("dialog p")).join(" ")
    expect question.contains("It ended at Packers {was.away}, Bears {was.home},")
    if is_late and late is :colleagues { score(game.manager, game.id, :home, 7) }
    wait(5s)
    till.click("Reopen it")
    wait(1s)

    sheet = seen_score(game.ann, game.id).value.sheet
    expect sheet.quarters_ended() == if is_late { ended } else { ended - 1 }
    now = sheet.scores[ended - 1]
    if now != was {
      expect question.contains("Packers {now.away}, Bears {now.home}, which will take the place")
    }

    if is_late {
      expect till.has_text(css("body"), "has changed since")
    } else {
      expect [question.contains("take the place"), question.contains(pointer)]
        == [now != was, now != was]
    }
  })
}
