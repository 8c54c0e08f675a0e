// The mail about wins, when the relay or the server is in trouble.
import server/scenarios {
  Behavior, kill, listen_at, set_peer, set_peer_behavior, start, wait, write,
}
import ../main { test_settings }
import ../helpers/calendar { skip_to }
import ../helpers/mailbox { collect, mails_to, told }
import ../helpers/regulars { on_monday }

with scenarios

const won_tape: Text = "You won! Q1: Tape {collect}"
const lost_tape = "Sorry, the score was corrected. Tape, the Q1 prize, is no longer yours. You now have no prize in this game."

test "mail waits through an outage and a restart, unless a correction overtakes it" {
  on_monday((shop, since) => {
    set_peer("smtp", each(:down, :status(451)))
    skip_to("09:00")
    shop.end_on([1])
    skip_to("09:30")
    skip_to("10:00")
    shop.land_on([2])
    skip_to("11:00")
    start([])
    skip_to("12:00")
    set_peer("smtp", :ok)
    wait(6m)
    expect told("bo", shop.game_id, since) == [won_tape]
    expect since.outgoing_calls("MAIL").size == 1
  })
}

test "an address that's rejected or put off holds up nobody else's mail" {
  on_monday((shop, since) => {
    (code, later_mails) = each((550, 0), (451, 1))
    set_peer_behavior("smtp", Behavior { response: :status(code), path: "ann@example.com" })
    shop.end_on([1])
    shop.end_on([1, 2])
    skip_to("09:06")
    expect mails_to("bo", since).size == 1 and mails_to("ann", since).is_empty()
    set_peer("smtp", :ok, optional: true)
    wait(6m)
    expect mails_to("ann", since).size == later_mails
  })
}

test "a mail that the relay has had isn't repeated, even if there's no answer or a shutdown" {
  on_monday((shop, since) => {
    set_peer("smtp", each(:drop, :stall, :slow(20s)))
    shop.end_on([1])
    skip_to("09:06")
    set_peer("smtp", :ok, optional: true)
    if each(false, true) { start([]) }
    wait(20m)
    expect told("ann", shop.game_id, since) == [won_tape]
  })
}

test "a correction that the relay has had counts as told, even if there's no answer" {
  on_monday((shop, since) => {
    shop.end_on([1])
    skip_to("09:06")
    shop.land_on([100])
    set_peer("smtp", :drop)
    skip_to("09:17")
    set_peer("smtp", :ok)
    start([])
    wait(20m, jumps: 10)
    expect told("ann", shop.game_id, since) == [won_tape, lost_tape]

    // So her next mail doesn't take the tape back again.
    shop.land_on([2])
    shop.end_on([2, 1])
    skip_to("10:00")
    expect told("ann", shop.game_id, since)[2..] == ["You won! Q2: Wrench {collect}"]
  })
}

test "a prize that's taken away while its mail is on its way is taken back, even after a crash" {
  on_monday((shop, since) => {
    set_peer("smtp", each(:stall, :slow(20s)))
    shop.end_on([1])
    skip_to("09:06")
    shop.land_on([100])
    set_peer("smtp", :ok)
    if each(false, true) {
      kill()
      start([])
    }

    wait(20m)
    expect told("ann", shop.game_id, since) == [won_tape, lost_tape]
  })
}

test "whatever fails, someone who was mailed about a prize hears last that it's gone" {
  set_time_limit(2m)
  on_monday((shop, since) => {
    shop.end_on([1])
    simulate(() => skip_to("09:06"))
    shop.land_on([100])
    wait(30m, jumps: 10)
    heard = told("ann", shop.game_id, since)
    expect heard.is_empty() or heard.last() == lost_tape
  })
}

// Plays a relay that the server is waiting on, up to the mail's end. Returns all that it was sent.
fn take_mail_by_hand() -> Text {
  var heard = ""
  for line in ["220 hello", "250 hello", "250 sender ok", "250 recipient ok", "354 go ahead"] {
    for reply in write("relay", "{line}\r\n", 1s) { heard += reply.body }
  }

  heard
}

test "a mail is dropped if a correction overtakes it midway, or after the relay has put it off" {
  on_monday((shop, since) => {
    start(["SMTP=127.0.0.1:2525"])
    listen_at("relay", 2525)
    shop.end_on([1])
    skip_to("09:06")
    if each(true, false) {
      shop.land_on([100])
      heard = take_mail_by_hand()
      expect heard.contains("DATA\r\n") and not heard.contains("\r\n.\r\n")
    } else {
      expect take_mail_by_hand().contains("\r\n.\r\n")
      shop.land_on([100])
      _ = write("relay", "451 try later\r\n", 1s)
    }

    start(test_settings())
    wait(20m, jumps: 10)
    expect since.outgoing_calls("MAIL").is_empty()
  })
}
