// The mail about wins, for scores that Sam enters on Monday.
import server/scenarios { checkpoint }
import ../scoring
import ./pool { collect, on_monday }
import ../helpers/accounts { set_mail }
import ../helpers/calendar { skip_to }
import ../helpers/handovers { hand_over_call, undo_call }
import ../helpers/scores { score, seen_score }

with scenarios

test "each winner gets one mail, ten minutes after their own wins last changed" {
  on_monday(pool => {
    pool.play_out()
    skip_to("09:11", 55)
    expect pool.since.outgoing_calls("MAIL").is_empty()
    skip_to("09:12", 55)
    expect pool.told("ann", pool.since) == ["You won! Q1: Tape Q3: Wrench and Cutter {collect}"]
    expect pool.since.outgoing_calls("MAIL").size == 1
    skip_to("09:13", 55)
    expect pool.told("bo", pool.since) == ["You won! Q4: Torch {collect}"]
    expect pool.since.outgoing_calls("MAIL").size == 2
  })
}

test "a correction names each prize that's taken away, and gives what's left" {
  on_monday(pool => {
    pool.play_out()
    skip_to("10:00")
    var since = checkpoint()
    pool.land_on([1, 2, 12, 2])
    skip_to("10:10", 30)
    expect pool.told("ann", since) == [
      "Sorry, the score was corrected. Wrench, the Q2 prize, is no longer yours. You now have: Q1: Tape Q3: Cutter {collect}",
    ]
    expect pool.told("bo", since) == ["You won! Q2: Wrench Q4: Torch {collect}"]

    skip_to("11:00")
    since = checkpoint()
    pool.land_on([1, 3, 12, 3])
    skip_to("11:10", 30)
    expect pool.told("bo", since) == [
      "Sorry, the score was corrected. Wrench, the Q2 prize, is no longer yours. Torch, the Q4 prize, is no longer yours. You now have no prize in this game.",
    ]
    expect pool.told("cy", since) == ["You won! Q2: Wrench Q4: Torch {collect}"]
    expect since.outgoing_calls("MAIL").size == 2
  })
}

test "nobody hears of a slip that's put right, of other points, or of a handover" {
  on_monday(pool => {
    skip_to("09:00")
    pool.end_on([1])
    skip_to("09:05")
    pool.land_on([2])
    skip_to("09:10")
    score(pool.sam, pool.id, :home, 7)
    skip_to("09:14", 55)
    expect pool.since.outgoing_calls("MAIL").is_empty()
    skip_to("09:15", 30)
    expect pool.told("bo", pool.since) == ["You won! Q1: Tape {collect}"]

    skip_to("09:30")
    pool.land_on([1])
    skip_to("09:32")
    pool.land_on([2])
    pool.sam.send(hand_over_call(pool.bo))
    pool.manager.send(undo_call(pool.bo))
    skip_to("11:00")
    expect pool.since.outgoing_calls("MAIL").size == 1
  })
}

test "a prize that moves between someone's own quarters isn't taken back, but a reopened one is" {
  on_monday(pool => {
    pool.end_on([1])
    skip_to("09:10")
    var since = checkpoint()
    pool.end_on([100, 12])
    skip_to("09:30")
    expect pool.told("ann", since) == ["You won! Q2: Tape and Wrench {collect}"]

    since = checkpoint()
    pool.land_on([1, 12])
    pool.sam.send(Server.scoring.reopen_quarter(seen_score(pool.sam, pool.id)))
    skip_to("09:50")
    expect pool.told("ann", since) == [
      "Sorry, the score was corrected. Wrench, the Q2 prize, is no longer yours. You now have: Q1: Tape {collect}",
    ]
  })
}

test "a win that's missed while mail is off isn't sent later, but one that's still to come is" {
  on_monday(pool => {
    set_mail(pool.bo, false)
    pool.set_disabled("di", true)
    pool.end_on([2])
    pool.end_on([2, 4])
    (back_at, mails) = each(("10:00", 0), ("09:00", 2))
    skip_to(back_at)
    set_mail(pool.bo, true)
    pool.set_disabled("di", false)
    skip_to("11:00")
    expect pool.since.outgoing_calls("MAIL").size == mails
  })
}
