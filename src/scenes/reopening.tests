// What staff are told before they reopen a quarter.
import test_tabs { css }
import server/scenarios { wait }
import ../main { play }
import ../helpers/scores { correct_to, finish_quarter, score, seen_score, totals }
import ../helpers/shop { shop_with_rows }

with scenarios, test_tabs

const pointer = "To fix how that quarter ended, use “Correct the score” instead."

test "reopening warns that the total will take the place of the quarter's score" {
  play(() => {
    shop = shop_with_rows()
    finish_quarter(shop.manager, shop.game_id)
    correct_to(shop.manager, shop.game_id, [(9, 8), (19, 13)])
    till = shop.sam.open_tab("/games/{shop.game_id}")
    till.click("Reopen Q1")
    expect till.texts(css("dialog p")) == [
      "It ended at Packers 9, Bears 8, and has no winner until it's ended again. The total is now Packers 19, Bears 13, which will take the place of that score. {pointer}",
    ]
    till.click("Cancel")
    expect totals(shop.ann, shop.game_id) == "9-8 19-13"

    for _ in 0..3 { finish_quarter(shop.manager, shop.game_id) }
    till.reload()
    till.click("Reopen Q4")
    expect till.texts(css("dialog p"))
      == ["It ended at Packers 19, Bears 13, and has no winner until it's ended again."]
  })
}

type Step = Int where 0 <= it <= 2
type Ended = Int where 1 <= it <= 4

// Points that are entered once the question has been worded. Sam's own were sent before he asked.
type Late = nobodys | colleagues | sams_own

test "reopening never replaces a score that the question didn't say it would" (
  ended: Ended,
  gains: [(Step, Step); 4],
  late: Late,
) {
  set_time_limit(5m)
  play(() => {
    shop = shop_with_rows()
    for i, (away, home) in gains {
      if i > ended { break }
      if away > 0 { score(shop.manager, shop.game_id, :away, away) }
      if home > 0 { score(shop.manager, shop.game_id, :home, home) }
      if i < ended { finish_quarter(shop.manager, shop.game_id) }
    }

    till = shop.sam.open_tab("/games/{shop.game_id}")
    was = seen_score(shop.ann, shop.game_id).value.sheet.scores[ended - 1]
    is_late = ended < 4 and late is not :nobodys
    if is_late and late is :sams_own {
      till.set_network(:late_request(2s))
      till.click("Bears +7")
      wait(1s)
      till.set_network(:ok)
    }

    till.click("Reopen Q{ended}")
    question = till.texts(css("dialog p")).join(" ")
    expect question.contains("It ended at Packers {was.away}, Bears {was.home},")
    if is_late and late is :colleagues { score(shop.manager, shop.game_id, :home, 7) }
    wait(5s)
    till.click("Reopen it")
    wait(1s)

    sheet = seen_score(shop.ann, shop.game_id).value.sheet
    expect sheet.quarters_ended() == if is_late { ended } else { ended - 1 }
    now = sheet.scores[ended - 1]
    if now != was {
      expect question.contains("Packers {now.away}, Bears {now.home}, which will take the place")
    }

    if is_late {
      expect till.has_text(css("body"), "has changed since")
    } else {
      expect [question.contains("take the place"), question.contains(pointer)]
        == [now != was, now != was]
    }
  })
}
