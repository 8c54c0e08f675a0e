// Reading the mail that the server has sent.
import server/scenarios { Checkpoint, OutgoingCall, becomes_true, last_as_reply }

pub fn mails_to(name: Str, since: Checkpoint) -> List<OutgoingCall> {
  since.outgoing_calls("MAIL {name}@example.com")
}

// Returns the code in the newest mail to them, which starts with a link that ends in it.
pub fn mailed_code(name: Str, since: Checkpoint) -> Text {
  to_them: Text = "MAIL {name.lower_ascii()}@example.com"
  expect becomes_true(20s, () => not since.outgoing_calls(to_them).is_empty())
  line = copy last_as_reply(since.outgoing_calls(to_them)).body.lines()[0]
  Text(line.cut('#').1 else never)
}

// What each mail to them about that sample game says, on one line, apart from what they all say.
pub fn told(name: Str, game_id: Str, since: Checkpoint) -> List<Text> {
  mails_to(name, since).map(mail => {
    lines = mail.body.lines().filter(line => not line.is_blank())
    expect mail.header("subject").ends_with(": Championship Sunday, Packers at Bears")
    expect lines[0] == "Championship Sunday: Packers at Bears"
    expect lines[lines.size - 2..] == [
      "See the board: https://app.example/games/{game_id}",
      "You can turn these emails off on your account page.",
    ]
    lines[1..lines.size - 2].join(" ")
  })
}

pub const collect = "Collect at the counter, if you haven't yet."
