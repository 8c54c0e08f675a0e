// The mail about wins, for scores that Sam enters on Monday.
import server/scenarios { checkpoint }
import ../scoring
import ../helpers/accounts { set_disabled, set_mail }
import ../helpers/calendar { skip_to }
import ../helpers/handovers { hand_over_call, undo_call }
import ../helpers/mailbox { collect, told }
import ../helpers/regulars { on_monday, play_a_quarter_a_minute }
import ../helpers/scores { score, seen_score }

with scenarios

test "each winner gets one mail, ten minutes after their own wins last changed" {
  on_monday((shop, since) => {
    play_a_quarter_a_minute(shop)
    skip_to("09:11", 55)
    expect since.outgoing_calls("MAIL").is_empty()
    skip_to("09:12", 55)
    expect told("ann", shop.game_id, since) == ["You won! Q1: Tape Q3: Wrench and Cutter {collect}"]
    expect since.outgoing_calls("MAIL").size == 1
    skip_to("09:13", 55)
    expect told("bo", shop.game_id, since) == ["You won! Q4: Torch {collect}"]
    expect since.outgoing_calls("MAIL").size == 2
  })
}

test "a correction names each prize that's taken away, and gives what's left" {
  on_monday((shop, _) => {
    play_a_quarter_a_minute(shop)
    skip_to("10:00")
    var since = checkpoint()
    shop.land_on([1, 2, 12, 2])
    skip_to("10:10", 30)
    expect told("ann", shop.game_id, since) == [
      "Sorry, the score was corrected. Wrench, the Q2 prize, is no longer yours. You now have: Q1: Tape Q3: Cutter {collect}",
    ]
    expect told("bo", shop.game_id, since) == ["You won! Q2: Wrench Q4: Torch {collect}"]

    skip_to("11:00")
    since = checkpoint()
    shop.land_on([1, 3, 12, 3])
    skip_to("11:10", 30)
    expect told("bo", shop.game_id, since) == [
      "Sorry, the score was corrected. Wrench, the Q2 prize, is no longer yours. Torch, the Q4 prize, is no longer yours. You now have no prize in this game.",
    ]
    expect told("cy", shop.game_id, since) == ["You won! Q2: Wrench Q4: Torch {collect}"]
    expect since.outgoing_calls("MAIL").size == 2
  })
}

test "nobody hears of a slip that's put right, of other points, or of a handover" {
  on_monday((shop, since) => {
    skip_to("09:00")
    shop.end_on([1])
    skip_to("09:05")
    shop.land_on([2])
    skip_to("09:10")
    score(shop.sam, shop.game_id, :home, 7)
    skip_to("09:14", 55)
    expect since.outgoing_calls("MAIL").is_empty()
    skip_to("09:15", 30)
    expect told("bo", shop.game_id, since) == ["You won! Q1: Tape {collect}"]

    skip_to("09:30")
    shop.land_on([1])
    skip_to("09:32")
    shop.land_on([2])
    shop.sam.send(hand_over_call(shop.bo))
    shop.manager.send(undo_call(shop.bo))
    skip_to("11:00")
    expect since.outgoing_calls("MAIL").size == 1
  })
}

test "a prize that moves between someone's own quarters isn't taken back, but a reopened one is" {
  on_monday((shop, _) => {
    shop.end_on([1])
    skip_to("09:10")
    var since = checkpoint()
    shop.end_on([100, 12])
    skip_to("09:30")
    expect told("ann", shop.game_id, since) == ["You won! Q2: Tape and Wrench {collect}"]

    since = checkpoint()
    shop.land_on([1, 12])
    shop.sam.send(Server.scoring.reopen_quarter(seen_score(shop.sam, shop.game_id)))
    skip_to("09:50")
    expect told("ann", shop.game_id, since) == [
      "Sorry, the score was corrected. Wrench, the Q2 prize, is no longer yours. You now have: Q1: Tape {collect}",
    ]
  })
}

test "a win that's missed while mail is off isn't sent later, but one that's still to come is" {
  on_monday((shop, since) => {
    set_mail(shop.bo, false)
    set_disabled(shop.sam, "di", true)
    shop.end_on([2])
    shop.end_on([2, 4])
    (back_at, mails) = each(("10:00", 0), ("09:00", 2))
    skip_to(back_at)
    set_mail(shop.bo, true)
    set_disabled(shop.sam, "di", false)
    skip_to("11:00")
    expect since.outgoing_calls("MAIL").size == mails
  })
}
