// The mail that gives each holder their digits.
import server/scenarios { anonymous, set_peer, start, wait }
import ../../share/draw { Draw }
import ../reset
import ./pool { open_pool }
import ../helpers/accounts { set_mail }
import ../helpers/calendar { on_sunday, sunday, wait_until }
import ../helpers/grids { draw_of }
import ../helpers/mailbox { mailed_code, mails_to }

with scenarios

test "when the grid locks itself, each holder gets one mail with their own digits" {
  on_sunday("17:29", manager => {
    pool = open_pool(manager)
    wait_until(sunday("17:31"))
    Draw { away, home } = draw_of(manager, pool.id) else never
    opening = "The grid is locked, and these are your digits."
    expect pool.told("ann", pool.since) == [
      "{opening} Square 1: Packers {away[0]}, Bears {home[0]} Square 12: Packers {away[1]}, Bears {home[1]}",
    ]
    for i, name in ["bo", "cy", "di"] {
      expect pool.told(name, pool.since)
        == ["{opening} Square {i + 2}: Packers {away[0]}, Bears {home[i + 1]}"]
    }

    start([])
    wait(1m)
    expect pool.since.outgoing_calls("MAIL").size == 4
  })
}

test "someone who is disabled or has turned mail off gets no digits, then or later" {
  on_sunday("17:29", manager => {
    pool = open_pool(manager)
    set_mail(pool.bo, false)
    pool.set_disabled("di", true)
    wait_until(sunday("17:31"))
    anonymous().send(Server.reset.send_link("bo@example.com"))
    expect mailed_code("bo", pool.since) != ""

    set_mail(pool.bo, true)
    pool.set_disabled("di", false)
    wait(2m)
    expect mails_to("bo", pool.since).map(mail => mail.header("subject")) == ["Reset your password"]
    expect mails_to("di", pool.since).is_empty() and mails_to("ann", pool.since).size == 1
  })
}

test "digits wait through an outage and a restart, but not for someone who stopped getting mail" {
  on_sunday("17:29", manager => {
    pool = open_pool(manager)
    set_peer("smtp", :down)
    wait_until(sunday("17:35"))
    for is_stopped in [true, false] {
      set_mail(pool.bo, not is_stopped)
      pool.set_disabled("di", is_stopped)
    }

    set_mail(pool.ann, true)
    start([])
    set_peer("smtp", :ok)
    wait(1m)
    expect ["ann", "bo", "cy", "di"].map(name => mails_to(name, pool.since).size) == [1, 0, 1, 0]
  })
}
