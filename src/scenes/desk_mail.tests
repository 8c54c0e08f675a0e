// What the prize desk says of each win's mail.
import test_tabs { css }
import server/scenarios { PeerResponse, set_peer, start }
import ../main { test_settings }
import ../helpers/accounts { set_disabled, set_mail }
import ../helpers/calendar { skip_to }
import ../helpers/regulars { on_monday, play_a_quarter_a_minute }
import ../helpers/shop { Shop }

with scenarios, test_tabs

fn mail_column(shop: Shop) -> List<Text> {
  till = shop.sam.open_tab("/prize-desk")
  column = till.texts(css("tbody .mail"))
  till.close()
  column
}

test "the desk shows each mail as waiting, and then when it went" {
  on_monday((shop, _) => {
    play_a_quarter_a_minute(shop)
    skip_to("09:11")
    expect mail_column(shop) == ["Waiting to go", "Waiting to go", "Waiting to go"]
    skip_to("09:12", 30)
    skip_to("09:13", 30)
    expect mail_column(shop) == ["9:12", "9:12", "9:13"].map(time => "Sent Mar 8, 2027, {time} AM")

    // Ann's third quarter loses a prize, and Bo gains the second.
    shop.land_on([1, 2, 12, 2])
    expect mail_column(shop) == [
      "Sent Mar 8, 2027, 9:12 AM",
      "Waiting to go",
      "Waiting to go",
      "Sent Mar 8, 2027, 9:13 AM",
    ]
  })
}

test "the desk says that someone who gets no mail won't be told, even once they get it again" {
  on_monday((shop, _) => {
    set_mail(shop.bo, false)
    set_disabled(shop.sam, "di", true)
    shop.end_on([2])
    shop.end_on([2, 4])
    reasons: List<Text> = ["Won't go They turned mail off", "Won't go They were disabled"]
    expect mail_column(shop) == reasons
    skip_to("10:00")
    set_mail(shop.bo, true)
    set_disabled(shop.sam, "di", false)
    expect mail_column(shop) == reasons
  })
}

test "the desk tells an outage from a rejection, and from a relay that never answered" {
  on_monday((shop, _) => {
    (response, shown): (PeerResponse, Text) = each(
      (:down, "Waiting to go"),
      (:status(550), "Won't go The address was rejected"),
      (:drop, "Sent, but unconfirmed Mar 8, 2027, 9:30 AM"),
    )
    set_peer("smtp", response)
    shop.end_on([1])
    skip_to("09:30")
    expect mail_column(shop) == [shown]
  })
}

test "with no mail settings, the desk says that the mail won't go, and it never does" {
  on_monday((shop, since) => {
    start(each<List<Text>>(["SMTP=", "MAIL_FROM=", "SITE_URL="], ["SITE_URL="]))
    shop.end_on([1])
    expect mail_column(shop) == ["Won't go Mail wasn't set up"]
    skip_to("09:30")
    start(test_settings())
    skip_to("10:00")
    expect mail_column(shop) == ["Won't go Mail wasn't set up"]
    expect since.outgoing_calls("MAIL").is_empty()
  })
}
