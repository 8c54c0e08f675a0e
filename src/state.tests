// These tests break each rule in `State.rules` on purpose. The mutations never do, so nothing else
// would notice if a rule were weakened or removed.
import ../share/details
import ../share/draw
import ../share/scoresheet { Score }
import ./helpers/grids { sample_details }

// One game is open, and Ann has used her allowance of three squares in it. The other is locked,
// and she has square 1.
fn sample_state() -> State {
  var sample = State {}
  sample.games.insert("open", Game { details: sample_details() })
  for square in 1..=3 { give(edit sample, square, "ann") }
  sample.games.insert("locked", Game { details: sample_details() })
  save_as(edit sample, "max", "locked", Scoresheet(), :locked)
  give(edit sample, 1, "ann", "locked")
  sample
}

fn locked_game(seed: u64 = 1) -> Game {
  Game { details: sample_details(), play: Play { draw: draw.shuffled(seed), sheet: Scoresheet() } }
}

fn save_as(edit db: State, user_id: Str, game_id: Str, sheet: Scoresheet, event: Event) {
  tx = saved_state.fake_tx(user_id, Moment.epoch())
  db.save_play(tx, game_id, Play { draw: draw.shuffled(1), sheet }, event)
}

fn give(edit db: State, square: Square, owner_id: Str, game_id: Str = "open") {
  db.squares.put((game_id, square), Claim { owner_id })
}

// Returns the name of the first rule that this edit breaks, or "" if it's allowed. Sam is staff,
// Max is the manager, and anyone else is a customer.
fn broken_from(before: State, user_id: Str, make_edit: fn(edit State)) -> Text {
  role: Role = match user_id {
    "max" => :manager
    "sam" => :staff
    else => :customer
  }

  var after = copy before, tx = saved_state.fake_tx(user_id, Moment.epoch(), role.rank())
  make_edit(edit after)
  saved_state.run_rules(before, after, edit tx)
  tx.broken_rule.map(rule => "{rule.text()}") else ""
}

fn broken_by(user_id: Str, make_edit: fn(edit State)) -> Text {
  broken_from(sample_state(), user_id, make_edit)
}

test "only staff can set someone else's name" {
  expect broken_by(each("ann", "sam"), db => db.names.put("ann", "Ann")) == ""
  expect broken_by("bo", db => db.names.put("ann", "Ann")).contains("someone else's name")
}

test "only its owner sets a phone number" {
  anns = Private<Phone>("ann", "555 0142")
  expect broken_by("ann", db => db.phones.put("ann", anns)) == ""
  expect broken_by(each("bo", "max"), db => db.phones.put("ann", anns)).contains("phone number")
  expect broken_by("bo", db => db.phones.put("bo", anns)).contains("phone number")
}

test "only its owner turns mail off or on" {
  var turned_off = sample_state()
  turned_off.mail_turned_off.put("ann", Moment.epoch())
  user_id = each("ann", "bo", "max")
  due = if user_id == "ann" { "" } else { "only its owner turns mail off or on" }
  expect broken_by(user_id, db => db.mail_turned_off.put("ann", Moment.epoch())) == due
  expect broken_from(turned_off, user_id, db => db.mail_turned_off.remove("ann")) == due
}

test "only a manager sets up or locks a game" {
  game = Game { details: sample_details() }
  expect broken_by("max", db => db.games.put("new", game)) == ""
  other = each("ann", "sam")
  expect broken_by(other, db => db.games.put("new", game)).contains("only a manager")
  expect broken_by(other, db => save_as(edit db, other, "open", Scoresheet(), :locked))
    .contains("only a manager")
}

test "a locked game keeps its digits and its terms" {
  var swapped = locked_game()
  swapped.details.teams = details.Teams { home: "Packers", away: "Bears" }
  var cheaper = locked_game(), roomier = locked_game()
  cheaper.details.prizes.fourth = "Gum"
  roomier.details.allowance = 4
  changed =
    each(locked_game(seed: 2), Game { details: sample_details() }, swapped, cheaper, roomier)
  expect broken_by("max", db => db.games.put("locked", changed)).contains("keeps its digits")
  expect broken_by("max", db => db.games.remove("locked")).contains("keeps its digits")
}

test "only staff change a score" {
  later = Scoresheet().with_quarter_ended()
  expect broken_by("sam", db => save_as(edit db, "sam", "locked", later, :quarter_ended)) == ""
  expect broken_by("ann", db => save_as(edit db, "ann", "locked", later, :quarter_ended))
    .contains("only staff")
}

test "each score is logged for good" {
  later = Scoresheet().with_quarter_ended()
  unlogged = Game { ..locked_game(), play: Play { draw: draw.shuffled(1), sheet: later } }
  expect broken_by("sam", db => db.games.put("locked", unlogged)).contains("logged")
  expect broken_by("sam", db => save_as(edit db, "max", "locked", later, :quarter_ended))
    .contains("logged")
  expect broken_by("max", db => db.log.remove(("locked", 0))).contains("logged")
  rewritten = broken_by("max", db => {
    _ = db.log.update(("locked", 0), entry => { entry.staff_id = "sam" })
  })

  expect rewritten.contains("logged")
}

fn sheet_of(totals: [(Int, Int)]) -> Scoresheet {
  Scoresheet { scores: totals.map(((away, home)) => Score { away, home }), is_final: false }
}

test "nobody adds to the log unless the score changes" {
  user_id = each("ann", "sam", "max")
  event: Event = each(:locked, :scored(:home, 0), :quarter_ended, :quarter_reopened, :corrected)
  game_id = each("locked", "open", "no such game")
  entry = LogEntry { event, sheet: Scoresheet(), staff_id: user_id, at: Moment.epoch() }
  broken = broken_by(user_id, db => db.log.put((game_id, db.log.count_under(game_id)), entry))
  expect broken.contains("only what happened")
}

test "an entry's event has to be what happened to the score" {
  var before = sample_state()
  save_as(edit before, "sam", "locked", sheet_of([(0, 7), (3, 7)]), :corrected)
  events: List<Event> = [
    :locked, :scored(:home, 3), :scored(:home, 7), :scored(:away, 3), :quarter_ended,
    :quarter_reopened, :corrected,
  ]

  // Points can also be given by a correction.
  (totals, true_events): (List<(Int, Int)>, List<Event>) = each(
    ([(0, 7), (3, 10)], [:scored(:home, 3), :corrected]),
    ([(0, 7), (6, 10)], [:corrected]),
    ([(0, 6), (3, 10)], [:corrected]),
    ([(0, 7), (3, 7), (3, 7)], [:quarter_ended]),
    ([(0, 7), (3, 7), (3, 10)], []),
    ([(3, 7)], [:quarter_reopened]),
    ([(0, 7)], []),
  )
  for event in events {
    broken =
      broken_from(before, "sam", db => save_as(edit db, "sam", "locked", sheet_of(totals), event))
    expect broken == if true_events.has(event) { "" } else { "the log tells only what happened" }
  }
}

test "a game starts at 0 to 0, and its first entry is the lock" {
  expect broken_by("max", db => save_as(edit db, "max", "open", Scoresheet(), :locked)) == ""
  (sheet, event) = each((sheet_of([(0, 3)]), Event.locked), (Scoresheet(), Event.corrected))
  expect broken_by("max", db => save_as(edit db, "max", "open", sheet, event))
    .contains("only what happened")
}

test "a true entry can't be misdated, or bring a second one with it" {
  sheet = Scoresheet().with_quarter_ended()
  (number, at) = each((1, Moment.epoch() + 1h), (2, Moment.epoch()))
  broken = broken_by("sam", db => {
    save_as(edit db, "sam", "locked", sheet, :quarter_ended)
    db.log.put(("locked", number), LogEntry { event: :quarter_ended, sheet, staff_id: "sam", at })
  })

  expect broken.contains("only what happened")
}

test "no square changes once there are digits" {
  expect broken_by("max", db => give(edit db, 2, "bo", "locked")).contains("once there are digits")
  expect broken_by("ann", db => db.squares.remove(("locked", 1))).contains("once there are digits")
  with_the_draw = broken_by("max", db => {
    save_as(edit db, "max", "open", Scoresheet(), :locked)
    give(edit db, 4, "bo")
  })

  expect with_the_draw.contains("once there are digits")
}

// Every change in these tests is made at the epoch, so the open game closes `delay` after it.
fn closing_state(delay: Duration) -> State {
  var closing = sample_state()
  _ = closing.games.update("open", game => { game.details.closing_time = Moment.epoch() + delay })
  closing
}

test "no square changes once the closing time has come" {
  (delay, due) = each((1ms, ""), (0s, "no square changes once the closing time has come"))
  expect broken_from(closing_state(delay), "max", db => give(edit db, 4, "bo")) == due
  expect broken_from(closing_state(delay), "ann", db => db.squares.remove(("open", 1))) == due
}

test "a game that has closed with claims keeps its terms" {
  (delay, due) = each((1ms, ""), (0s, "a game that has closed with claims keeps its terms"))
  before = closing_state(delay)
  var game = before.games.get("open") else never
  match each(0..4) {
    0 => game.details.teams.home = "Lions"
    1 => game.details.prizes.first = "Gum"
    2 => game.details.allowance = 4
    else => game.details.closing_time = none
  }

  expect broken_from(before, "max", db => db.games.put("open", game)) == due
}

fn lock_itself(edit db: State, user_id: Str = "") {
  save_as(edit db, user_id, "open", Scoresheet(), :locked_itself)
}

test "a grid locks itself only once its time has come, with a claim, and in nobody's name" {
  var empty = closing_state(0s)
  for square in 1..=3 { empty.squares.remove(("open", square)) }
  for before in [sample_state(), closing_state(1ms), empty] {
    expect broken_from(before, "", db => lock_itself(edit db)).contains("only a manager")
  }

  due = closing_state(0s)
  expect broken_from(due, "", db => lock_itself(edit db)) == ""
  expect broken_from(due, "ann", db => lock_itself(edit db, "ann")).contains("only a manager")
  expect broken_from(due, "max", db => lock_itself(edit db, "max")).contains("only what happened")
  expect broken_from(due, "", db => save_as(edit db, "", "open", Scoresheet(), :locked))
    .contains("only a manager")
  later = Scoresheet().with_quarter_ended()
  expect broken_from(due, "", db => save_as(edit db, "", "locked", later, :quarter_ended))
    .contains("only staff")
}

test "a square has one owner" {
  expect broken_by(each("bo", "max"), db => give(edit db, 1, "bo")).contains("one owner")
}

test "nobody claims more than the allowance" {
  expect broken_by(each("ann", "max"), db => give(edit db, 4, "ann")).contains("allowance")
  expect broken_by("bo", db => give(edit db, 4, "bo", "no such game")).contains("allowance")
}

test "a customer changes only their own squares" {
  expect broken_by(each("bo", "sam"), db => give(edit db, 4, "bo")) == ""
  expect broken_by(each("ann", "sam"), db => db.squares.remove(("open", 1))) == ""
  expect broken_by("cy", db => give(edit db, 4, "bo")).contains("their own squares")
  expect broken_by("cy", db => db.squares.remove(("open", 1))).contains("their own squares")
}

test "staff can't claim a square for themselves" {
  staff_id = each("sam", "max")
  expect broken_by(staff_id, db => give(edit db, 4, staff_id)).contains("for themselves")
}

// Corrects the locked game's first quarter to a score that picks this square of the top row.
fn move_first_quarter_to(edit db: State, square: Square) {
  drawn = draw.shuffled(1)
  score = Score { away: drawn.away[0], home: drawn.home[square - 1] }
  save_as(
    edit db,
    "sam",
    "locked",
    Scoresheet { scores: [score, score], is_final: false },
    :corrected,
  )
}

// Ann has won the locked game's first quarter.
fn won_state() -> State {
  var won = sample_state()
  save_as(edit won, "sam", "locked", Scoresheet().with_quarter_ended(), :quarter_ended)
  move_first_quarter_to(edit won, 1)
  won
}

fn hand_to(edit db: State, winner_id: Str, staff_id: Str = "sam") {
  db.handovers.put(("locked", 1), Handover {
    winner_id,
    first_prize: 1,
    staff_id,
    at: Moment.epoch(),
  })
}

fn true_undoing(db: State, manager_id: Str) -> Undoing {
  handover = db.handovers.get(("locked", 1)) else never
  Undoing { game_id: "locked", quarter: 1, handover, manager_id, at: Moment.epoch() }
}

fn undo_as(edit db: State, manager_id: Str) {
  db.undoings.insert(db.undoings.size(), true_undoing(db, manager_id))
  db.handovers.remove(("locked", 1))
}

test "a prize is handed over once, by staff, and to its winner" {
  var won = won_state()
  expect broken_from(won, "sam", db => hand_to(edit db, "ann")) == ""
  expect broken_from(won, "ann", db => hand_to(edit db, "ann")).contains("only staff hand")
  expect broken_from(won, "sam", db => hand_to(edit db, "bo")).contains("the winner's")
  expect broken_from(won, "sam", db => hand_to(edit db, "ann", "max")).contains("who made it")
  backdated = Handover {
    winner_id: "ann",
    first_prize: 1,
    staff_id: "sam",
    at: Moment.epoch() - 1h,
  }

  expect broken_from(won, "sam", db => db.handovers.put(("locked", 1), backdated))
    .contains("and when")

  hand_to(edit won, "ann")
  expect broken_from(won, "ann", db => db.handovers.remove(("locked", 1)))
    .contains("only staff hand")
  expect broken_from(won, "max", db => hand_to(edit db, "ann", "max")).contains("only once")
  expect broken_from(won, "sam", db => move_first_quarter_to(edit db, 2)).contains("the winner's")
}

test "nobody works a game in which they hold a square" {
  (game_id, due) = each(("open", ""), ("locked", "nobody works a game in which they hold a square"))
  var won = won_state()
  give(edit won, each(2, 100), "max", game_id)
  later = won.games.get("locked")?.play?.sheet.with_quarter_ended() else never
  expect broken_from(won, "max", db => save_as(edit db, "max", "locked", later, :quarter_ended))
    == due
  expect broken_from(won, "max", db => hand_to(edit db, "ann", "max")) == due
  hand_to(edit won, "ann")
  expect broken_from(won, "max", db => undo_as(edit db, "max")) == due

  // Setting up and locking are still allowed.
  expect broken_from(won, "max", db => save_as(edit db, "max", "open", Scoresheet(), :locked)) == ""
  retitled = broken_from(won, "max", db => {
    _ = db.games.update("locked", game => { game.details.title = "The replay" })
  })

  expect retitled == ""
}

// Ann's prize has been handed over, that's been undone, and it's been handed over again.
fn twice_handed_state() -> State {
  var handed = won_state()
  hand_to(edit handed, "ann")
  undo_as(edit handed, "max")
  hand_to(edit handed, "ann")
  handed
}

test "only a manager undoes a handover" {
  expect broken_from(twice_handed_state(), "max", db => undo_as(edit db, "max")) == ""
  expect broken_from(twice_handed_state(), "sam", db => undo_as(edit db, "sam"))
    == "only a manager undoes a handover"
}

test "an undoing is recorded just as it happened" {
  before = twice_handed_state()
  var undoing = true_undoing(before, "max"), number: Int? = 1
  match each(0..10) {
    0 => number = none
    1 => number = each(0, 2)
    2 => undoing.game_id = "open"
    3 => undoing.quarter = 2
    4 => undoing.handover.winner_id = "bo"
    5 => undoing.handover.first_prize = 2
    6 => undoing.handover.staff_id = "max"
    7 => undoing.handover.at += 1h
    8 => undoing.manager_id = "sam"
    else => undoing.at += 1h
  }

  broken = broken_from(before, "max", db => {
    db.handovers.remove(("locked", 1))
    if number is some(key) { db.undoings.put(key, undoing) }
  })

  expect broken == "each undoing is kept for good"
}

test "no undoing is edited, removed or made up" {
  (before, kept, listed) =
    (twice_handed_state(), "each undoing is kept for good", "only what was undone is listed")
  expect broken_from(before, "max", db => db.undoings.remove(0)) == kept
  expect broken_from(before, "max", db => db.undoings.put(0, true_undoing(db, "sam"))) == kept

  made_up = Undoing { ..true_undoing(before, "max"), quarter: each(1, 2) }
  expect broken_from(before, "max", db => db.undoings.put(1, made_up)) == listed
  twice = broken_from(before, "max", db => {
    undo_as(edit db, "max")
    db.undoings.put(2, made_up)
  })

  expect twice == listed
}

test "whoever's wins change is due a mail ten minutes later" {
  var won = won_state()
  give(edit won, 2, "bo", "locked")
  for name in ["ann", "bo"] { won.mailings.put((name, "locked"), Mailing {}) }
  (anns_wait, bos_wait) = (each(0m, 10m), each(10m, 11m))
  broken = broken_from(won, "sam", db => {
    move_first_quarter_to(edit db, 2)
    for (name, delay) in [("ann", anns_wait), ("bo", bos_wait)] {
      db.mailings.put((name, "locked"), Mailing { stage: :waiting_until(Moment.epoch() + delay) })
    }
  })

  expect broken
    == if anns_wait == bos_wait {
      ""
    } else {
      "whoever's wins change is due a mail ten minutes later"
    }
}

test "only a game's lock starts its mail" {
  expect broken_by("max", db => db.mailings.put(("ann", each("open", "locked")), Mailing {}))
    == "only a game's lock starts its mail"
}

test "a new build won't start on a square with no game, or on a handover that isn't the winner's" {
  var saved = won_state()
  hand_to(edit saved, "ann")
  expect rules.all_rows_are_valid(saved)
  if each(true, false) { saved.games.remove("open") } else { hand_to(edit saved, "bo") }
  expect not rules.all_rows_are_valid(saved)
}
