// These tests break each rule in `State.rules` on purpose. The mutations never do, so nothing else
// would notice if a rule were weakened or removed.
import ../share/details
import ../share/draw
import ../share/scoresheet { Score }
import ./games { sample_details }

// One game is open, and Ann has used her allowance of three squares in it. The other is locked,
// and she has square 1.
fn sample_state() -> State {
  var sample = State {}
  sample.games.insert("open", Game { details: sample_details() })
  for square in 1..=3 { give(edit sample, square, "ann") }
  sample.games.insert("locked", Game { details: sample_details() })
  save_as(edit sample, "max", "locked", Scoresheet())
  give(edit sample, 1, "ann", "locked")
  sample
}

fn locked_game(seed: u64 = 1) -> Game {
  Game { details: sample_details(), play: Play { draw: draw.shuffled(seed), sheet: Scoresheet() } }
}

fn save_as(edit db: State, user_id: Str, game_id: Str, sheet: Scoresheet) {
  tx = saved_state.fake_tx(user_id, Moment.epoch())
  db.save_play(tx, game_id, Play { draw: draw.shuffled(1), sheet }, :corrected)
}

fn give(edit db: State, square: Square, owner_id: Str, game_id: Str = "open") {
  db.squares.put((game_id, square), Claim { owner_id })
}

// Returns the name of the first rule that this edit breaks, or "" if it's allowed. Sam is staff,
// Max is the manager, and anyone else is a customer.
fn broken_from(before: State, user_id: Str, make_edit: fn(edit State)) -> Text {
  role: Role = match user_id {
    "max" => :manager
    "sam" => :staff
    else => :customer
  }

  var after = copy before, tx = saved_state.fake_tx(user_id, Moment.epoch(), role.rank())
  make_edit(edit after)
  saved_state.run_rules(before, after, edit tx)
  tx.broken_rule.map(rule => "{rule.text()}") else ""
}

fn broken_by(user_id: Str, make_edit: fn(edit State)) -> Text {
  broken_from(sample_state(), user_id, make_edit)
}

test "only staff can set someone else's name" {
  expect broken_by(each("ann", "sam"), db => db.names.put("ann", "Ann")) == ""
  expect broken_by("bo", db => db.names.put("ann", "Ann")).contains("someone else's name")
}

test "only its owner sets a phone number" {
  anns = Private<Phone>("ann", "555 0142")
  expect broken_by("ann", db => db.phones.put("ann", anns)) == ""
  expect broken_by(each("bo", "max"), db => db.phones.put("ann", anns)).contains("phone number")
  expect broken_by("bo", db => db.phones.put("bo", anns)).contains("phone number")
}

test "only a manager sets up or locks a game" {
  game = Game { details: sample_details() }
  expect broken_by("max", db => db.games.put("new", game)) == ""
  other = each("ann", "sam")
  expect broken_by(other, db => db.games.put("new", game)).contains("only a manager")
  expect broken_by(other, db => save_as(edit db, other, "open", Scoresheet()))
    .contains("only a manager")
}

test "a locked game keeps its digits and its terms" {
  var swapped = locked_game()
  swapped.details.teams = details.Teams { home: "Packers", away: "Bears" }
  changed = each(locked_game(seed: 2), Game { details: sample_details() }, swapped)
  expect broken_by("max", db => db.games.put("locked", changed)).contains("keeps its digits")
  expect broken_by("max", db => db.games.remove("locked")).contains("keeps its digits")
}

test "only staff change a score" {
  later = Scoresheet().with_quarter_ended()
  expect broken_by("sam", db => save_as(edit db, "sam", "locked", later)) == ""
  expect broken_by("ann", db => save_as(edit db, "ann", "locked", later)).contains("only staff")
}

test "each score is logged for good" {
  later = Scoresheet().with_quarter_ended()
  unlogged = Game { ..locked_game(), play: Play { draw: draw.shuffled(1), sheet: later } }
  expect broken_by("sam", db => db.games.put("locked", unlogged)).contains("logged")
  expect broken_by("sam", db => save_as(edit db, "max", "locked", later)).contains("logged")
  expect broken_by("max", db => db.log.remove(("locked", 0))).contains("logged")
}

test "no square changes once there are digits" {
  expect broken_by("max", db => give(edit db, 2, "bo", "locked")).contains("once there are digits")
  expect broken_by("ann", db => db.squares.remove(("locked", 1))).contains("once there are digits")
  with_the_draw = broken_by("max", db => {
    save_as(edit db, "max", "open", Scoresheet())
    give(edit db, 4, "bo")
  })

  expect with_the_draw.contains("once there are digits")
}

test "a square has one owner" {
  expect broken_by(each("bo", "max"), db => give(edit db, 1, "bo")).contains("one owner")
}

test "nobody claims more than the allowance" {
  expect broken_by(each("ann", "max"), db => give(edit db, 4, "ann")).contains("allowance")
  expect broken_by("bo", db => give(edit db, 4, "bo", "no such game")).contains("allowance")
}

test "a customer changes only their own squares" {
  expect broken_by(each("bo", "sam"), db => give(edit db, 4, "bo")) == ""
  expect broken_by(each("ann", "sam"), db => db.squares.remove(("open", 1))) == ""
  expect broken_by("cy", db => give(edit db, 4, "bo")).contains("their own squares")
  expect broken_by("cy", db => db.squares.remove(("open", 1))).contains("their own squares")
}

test "staff can't claim a square for themselves" {
  staff_id = each("sam", "max")
  expect broken_by(staff_id, db => give(edit db, 4, staff_id)).contains("for themselves")
}

// Ends the locked game's first quarter on a score that picks this square of the top row.
fn end_first_quarter_on(edit db: State, square: Square) {
  drawn = draw.shuffled(1)
  score = Score { away: drawn.away[0], home: drawn.home[square - 1] }
  save_as(edit db, "sam", "locked", Scoresheet { scores: [score, score], is_final: false })
}

fn hand_to(edit db: State, winner_id: Str, staff_id: Str = "sam") {
  db.handovers.put(("locked", 1), Handover {
    winner_id,
    first_prize: 1,
    staff_id,
    at: Moment.epoch(),
  })
}

test "a prize is handed over once, by staff, and to its winner" {
  var won = sample_state()
  end_first_quarter_on(edit won, 1)
  expect broken_from(won, "sam", db => hand_to(edit db, "ann")) == ""
  expect broken_from(won, "ann", db => hand_to(edit db, "ann")).contains("only staff hand")
  expect broken_from(won, "sam", db => hand_to(edit db, "bo")).contains("the winner's")

  hand_to(edit won, "ann")
  expect broken_from(won, "max", db => hand_to(edit db, "ann", "max")).contains("only once")
  expect broken_from(won, "sam", db => end_first_quarter_on(edit db, 2)).contains("the winner's")
}
