// The mail that gives each holder their digits.
import server/scenarios { anonymous, checkpoint, set_peer, start, wait }
import ../../share/draw { Draw }
import ../reset
import ../helpers/accounts { set_disabled, set_mail }
import ../helpers/calendar { on_sunday, sunday, wait_until }
import ../helpers/mailbox { mailed_code, mails_to, told }
import ../helpers/regulars { shop_with_regulars }

with scenarios

test "when the grid locks itself, each holder gets one mail with their own digits" {
  on_sunday("17:29", _ => {
    (shop, since) = (shop_with_regulars(), checkpoint())
    wait_until(sunday("17:31"))
    Draw { away, home } = shop.draw()
    opening = "The grid is locked, and these are your digits."
    expect told("ann", shop.game_id, since) == [
      "{opening} Square 1: Packers {away[0]}, Bears {home[0]} Square 12: Packers {away[1]}, Bears {home[1]}",
    ]
    for i, name in ["bo", "cy", "di"] {
      expect told(name, shop.game_id, since)
        == ["{opening} Square {i + 2}: Packers {away[0]}, Bears {home[i + 1]}"]
    }

    start([])
    wait(1m)
    expect since.outgoing_calls("MAIL").size == 4
  })
}

test "someone who is disabled or has turned mail off gets no digits, then or later" {
  on_sunday("17:29", _ => {
    (shop, since) = (shop_with_regulars(), checkpoint())
    set_mail(shop.bo, false)
    set_disabled(shop.sam, "di", true)
    wait_until(sunday("17:31"))
    anonymous().send(Server.reset.send_link("bo@example.com"))
    expect mailed_code("bo", since) != ""

    set_mail(shop.bo, true)
    set_disabled(shop.sam, "di", false)
    wait(2m)
    expect mails_to("bo", since).map(mail => mail.header("subject")) == ["Reset your password"]
    expect mails_to("di", since).is_empty() and mails_to("ann", since).size == 1
  })
}

test "digits wait through an outage and a restart, but not for someone who stopped getting mail" {
  on_sunday("17:29", _ => {
    (shop, since) = (shop_with_regulars(), checkpoint())
    set_peer("smtp", :down)
    wait_until(sunday("17:35"))
    for is_stopped in [true, false] {
      set_mail(shop.bo, not is_stopped)
      set_disabled(shop.sam, "di", is_stopped)
    }

    set_mail(shop.ann, true)
    start([])
    set_peer("smtp", :ok)
    wait(1m)
    expect ["ann", "bo", "cy", "di"].map(name => mails_to(name, since).size) == [1, 0, 1, 0]
  })
}
