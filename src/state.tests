// These tests break each rule in `State.rules` on purpose. The mutations never do, so nothing else
// would notice if a rule were weakened or removed.
import ./games { sample_details }

// There's one game, which is open.
fn sample_state() -> State {
  var sample = State {}
  sample.games.insert("open", Game { details: sample_details() })
  sample
}

// Returns the name of the first rule that this edit breaks, or "" if it's allowed. Sam is staff,
// Max is the manager, and anyone else is a customer.
fn broken_by(user_id: Str, make_edit: fn(edit State)) -> Text {
  role: Role = match user_id {
    "max" => :manager
    "sam" => :staff
    else => :customer
  }

  before = sample_state()
  var after = copy before, tx = saved_state.fake_tx(user_id, Moment.epoch(), role.rank())
  make_edit(edit after)
  saved_state.run_rules(before, after, edit tx)
  tx.broken_rule.map(rule => "{rule.text()}") else ""
}

test "only staff can set someone else's name" {
  expect broken_by(each("ann", "sam"), db => db.names.put("ann", "Ann")) == ""
  expect broken_by("bo", db => db.names.put("ann", "Ann")).contains("someone else's name")
}

test "only a manager sets up a game" {
  game = Game { details: sample_details() }
  expect broken_by("max", db => db.games.put("new", game)) == ""
  expect broken_by(each("ann", "sam"), db => db.games.put("new", game)).contains("only a manager")
}
