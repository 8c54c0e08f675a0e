// What the prize desk says of each win's mail.
import test_tabs { css }
import server/scenarios { PeerResponse, set_peer, start }
import ../main { test_settings }
import ./pool { Pool, on_monday }
import ../helpers/accounts { set_mail }
import ../helpers/calendar { skip_to }

with scenarios, test_tabs

fn mail_column(pool: Pool) -> List<Text> {
  till = pool.sam.open_tab("/prize-desk")
  column = till.texts(css("tbody .mail"))
  till.close()
  column
}

test "the desk shows each mail as waiting, and then when it went" {
  on_monday(pool => {
    pool.play_out()
    skip_to("09:11")
    expect mail_column(pool) == ["Waiting to go", "Waiting to go", "Waiting to go"]
    skip_to("09:12", 30)
    skip_to("09:13", 30)
    expect mail_column(pool) == ["9:12", "9:12", "9:13"].map(time => "Sent Mar 8, 2027, {time} AM")

    // Ann's third quarter loses a prize, and Bo gains the second.
    pool.land_on([1, 2, 12, 2])
    expect mail_column(pool) == [
      "Sent Mar 8, 2027, 9:12 AM",
      "Waiting to go",
      "Waiting to go",
      "Sent Mar 8, 2027, 9:13 AM",
    ]
  })
}

test "the desk says that someone who gets no mail won't be told, even once they get it again" {
  on_monday(pool => {
    set_mail(pool.bo, false)
    pool.set_disabled("di", true)
    pool.end_on([2])
    pool.end_on([2, 4])
    reasons: List<Text> = ["Won't go They turned mail off", "Won't go They were disabled"]
    expect mail_column(pool) == reasons
    skip_to("10:00")
    set_mail(pool.bo, true)
    pool.set_disabled("di", false)
    expect mail_column(pool) == reasons
  })
}

test "the desk tells an outage from a rejection, and from a relay that never answered" {
  on_monday(pool => {
    (response, shown): (PeerResponse, Text) = each(
      (:down, "Waiting to go"),
      (:status(550), "Won't go The address was rejected"),
      (:drop, "Sent, but unconfirmed Mar 8, 2027, 9:30 AM"),
    )
    set_peer("smtp", response)
    pool.end_on([1])
    skip_to("09:30")
    expect mail_column(pool) == [shown]
  })
}

test "with no mail settings, the desk says that the mail won't go, and it never does" {
  on_monday(pool => {
    start(each<List<Text>>(["SMTP=", "MAIL_FROM=", "SITE_URL="], ["SITE_URL="]))
    pool.end_on([1])
    expect mail_column(pool) == ["Won't go Mail wasn't set up"]
    skip_to("09:30")
    start(test_settings())
    skip_to("10:00")
    expect mail_column(pool) == ["Won't go Mail wasn't set up"]
    expect pool.since.outgoing_calls("MAIL").is_empty()
  })
}
