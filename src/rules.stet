// The conditions of `State.rules`, in the same groups. Each compares the State before a change with
// the State after it, and looks only at the rows that changed. The last, for `State.invariants`,
// looks at them all.
import ../share/scoresheet { Scoresheet }
import ./payouts { Win }
import ./state { Event, Game, State, Undoing }

// ## People

pub fn only_own_name_changes(before: State, after: State, user_id: Str) -> Bool {
  after.names.all_changes(before.names, (id, _, _) => id == user_id)
}

// A number is saved under its owner's id, and is private to that same account.
pub fn only_own_phone_changes(before: State, after: State, user_id: Str) -> Bool {
  after.phones.all_changes(before.phones, (id, _, now) => {
    id == user_id and (now?.owner else id) == id
  })
}

pub fn only_own_mail_is_switched(before: State, after: State, user_id: Str) -> Bool {
  after.mail_turned_off.all_changes(before.mail_turned_off, (id, _, _) => id == user_id)
}

// ## Games

pub fn no_game_changes(before: State, after: State) -> Bool {
  after.games.all_changes(before.games, (_, _, _) => false)
}

pub fn only_scores_change(before: State, after: State) -> Bool {
  after.games.all_changes(before.games, (_, was, now) => {
    was?.details == now?.details and was?.play?.draw == now?.play?.draw
  })
}

// This is all that can happen to a game with nobody signed in. Once its closing time has come, it
// locks itself if it has a claim, and otherwise it only closes.
pub fn only_grids_close(before: State, after: State, time: Moment) -> Bool {
  after.games.all_changes(before.games, (id, was, now) => {
    is_past_closing(before, id, time)
      and was?.play is none
      and was?.details == now?.details
      and if before.squares.count_under(id) == 0 {
        now?.play is none
      } else {
        after.log.get((id, before.log.count_under(id)))?.event == Event.locked_itself
      }
  })
}

// This also stops a locked game from being unlocked or deleted.
pub fn locked_games_stand(before: State, after: State) -> Bool {
  after.games.all_changes(before.games, (_, was, now) => {
    old_game = was else return true
    old_play = old_game.play else return true
    now is some(game) and game.play?.draw == old_play.draw and keeps_terms(old_game, game)
  })
}

// This covers the time between the closing and the lock, however long the server was down.
pub fn closed_games_stand(before: State, after: State, time: Moment) -> Bool {
  after.games.all_changes(before.games, (id, was, now) => {
    old_game = was else return true
    if not is_past_closing(before, id, time) or before.squares.count_under(id) == 0 { return true }
    now is some(game) and keeps_terms(old_game, game)
  })
}

fn keeps_terms(was: Game, now: Game) -> Bool {
  now.details.teams == was.details.teams
    and now.details.prizes == was.details.prizes
    and now.details.allowance == was.details.allowance
    and now.details.closing_time == was.details.closing_time
}

fn is_past_closing(db: State, game_id: Str, time: Moment) -> Bool {
  db.games.get(game_id)?.details.closing_time is some(closing_time) and time >= closing_time
}

// ## The log

// A new score is the game's next entry, under the name of whoever gave it, and no entry is ever
// edited or removed.
pub fn scores_are_logged(before: State, after: State, user_id: Str) -> Bool {
  is_logged = after.games.all_changes(before.games, (id, was, now) => {
    sheet = now?.play?.sheet else return true
    if was?.play?.sheet == sheet { return true }
    entry = after.log.get((id, before.log.count_under(id))) else return false
    entry.sheet == sheet and entry.staff_id == user_id
  })

  is_logged and after.log.all_old_rows(before.log, _ => false)
}

// A new entry is its game's next, and tells truly what has just happened to the score, who did it
// and when. So there's no entry without a new score, which only staff can give.
pub fn entries_are_true(before: State, after: State, user_id: Str, time: Moment) -> Bool {
  after.log.all_changes(before.log, ((game_id, number), _, now) => {
    entry = now else return true
    number == before.log.count_under(game_id)
      and entry.staff_id == user_id
      and (entry.event is not :locked_itself or user_id == "")
      and entry.at == time
      and after.games.get(game_id)?.play?.sheet == entry.sheet
      and is_what_happened(entry.event, before.games.get(game_id)?.play?.sheet, entry.sheet)
  })
}

// The claims in scoresheet.stet say just what each of these steps does to a sheet.
fn is_what_happened(event: Event, earlier: Scoresheet?, now: Scoresheet) -> Bool {
  was = earlier else return event is :locked | :locked_itself and now == Scoresheet()
  now != was and match event {
    :locked | :locked_itself => false
    :scored(side, points) => not was.is_final and was.with_points(side, points) == now
    :quarter_ended => not was.is_final and was.with_quarter_ended() == now
    :quarter_reopened => was.quarters_ended() > 0 and was.with_quarter_reopened() == now
    :corrected => was.quarters_ended() == now.quarters_ended()
  }
}

// ## Squares

// The game has to be open at both ends, so a square can't change along with the draw either.
pub fn squares_change_only_while_open(before: State, after: State) -> Bool {
  after.squares.all_changes(before.squares, ((game_id, _), _, _) => {
    before.games.get(game_id)?.play is none and after.games.get(game_id)?.play is none
  })
}

pub fn squares_change_only_in_time(before: State, after: State, time: Moment) -> Bool {
  after.squares.all_changes(before.squares, ((game_id, _), _, _) => {
    not is_past_closing(before, game_id, time) and not is_past_closing(after, game_id, time)
  })
}

// A square can be claimed or freed, but never passes straight from one person to another.
pub fn owners_stay(before: State, after: State) -> Bool {
  after.squares.all_changes(before.squares, (_, was, now) => was is none or now is none)
}

// The manager may lower the allowance, so only a new claim is held to it.
pub fn claims_are_within_allowance(before: State, after: State) -> Bool {
  after.squares.all_changes(before.squares, ((game_id, _), _, now) => {
    claimed = now else return true
    after.games.get(game_id) is some(game)
      and after.squares.count_by(it => it.by_owner, (claimed.owner_id, game_id))
        <= game.details.allowance
  })
}

pub fn only_own_squares_change(before: State, after: State, user_id: Str) -> Bool {
  after.squares.all_old_rows(before.squares, square => square.owner_id == user_id)
    and after.squares.all_new_values(before.squares, square => square.owner_id, id => id == user_id)
}

pub fn only_others_gain_squares(before: State, after: State, user_id: Str) -> Bool {
  after.squares.all_new_values(before.squares, square => square.owner_id, id => id != user_id)
}

// ## Handovers

pub fn no_handover_changes(before: State, after: State) -> Bool {
  after.handovers.all_changes(before.handovers, (_, _, _) => false)
}

pub fn no_handover_is_overwritten(before: State, after: State) -> Bool {
  after.handovers.all_changes(before.handovers, (_, was, now) => was is none or now is none)
}

pub fn handovers_are_signed(before: State, after: State, user_id: Str, time: Moment) -> Bool {
  after.handovers.all_changes(before.handovers, (_, _, now) => {
    now is none or (now?.staff_id == user_id and now?.at == time)
  })
}

// Either a wrong handover or a later change to the score could break this. A locked game's squares
// and digits can't, since other rules fix those.
pub fn handovers_stand(before: State, after: State) -> Bool {
  are_right = after.handovers.all_changes(before.handovers, ((game_id, quarter), _, _) => {
    payouts.handover_stands(after, game_id, quarter)
  })

  stay_right = after.games.all_changes(before.games, (id, was, now) => {
    was?.play is none
      or was?.play == now?.play
      or scoresheet.quarters.all(quarter => payouts.handover_stands(after, id, quarter))
  })

  are_right and stay_right
}

// Whoever changes a locked game's score or its handovers has no stake in it. The lock itself isn't
// held to this, since nobody chooses the digits.
pub fn worker_holds_no_square(before: State, after: State, user_id: Str) -> Bool {
  are_scores_fair = after.games.all_changes(before.games, (id, was, now) => {
    was?.play is none or was?.play == now?.play or not before.holds_square(user_id, id)
  })

  are_scores_fair and after.handovers.all_changes(before.handovers, ((game_id, _), _, _) => {
    not before.holds_square(user_id, game_id)
  })
}

// ## Undoings

pub fn no_handover_is_undone(before: State, after: State) -> Bool {
  after.handovers.all_old_rows(before.handovers, _ => false)
}

// A handover that goes is the next undoing, just as it was, with who undid it and when. No undoing
// is ever edited or removed.
pub fn undoings_are_kept(before: State, after: State, user_id: Str, time: Moment) -> Bool {
  is_recorded = after.handovers.all_changes(before.handovers, ((game_id, quarter), was, _) => {
    handover = was else return true
    after.undoings.get(before.undoings.size())
      == Undoing { game_id, quarter, handover, manager_id: user_id, at: time }
  })

  is_recorded and after.undoings.all_old_rows(before.undoings, _ => false)
}

// A new undoing is the next, and its handover has just gone. The rule above then says what's in it.
pub fn undoings_are_true(before: State, after: State) -> Bool {
  after.undoings.all_changes(before.undoings, (number, _, now) => {
    undoing = now else return true
    key = (undoing.game_id, undoing.quarter)
    number == before.undoings.size() and before.handovers.has(key) and not after.handovers.has(key)
  })
}

// ## Mail

// That goes for someone who loses a quarter as much as for someone who gains one.
pub fn changed_wins_start_a_wait(before: State, after: State, time: Moment) -> Bool {
  after.games.all_changes(before.games, (id, was, now) => {
    was?.play is none or was?.play == now?.play or scoresheet.quarters.all(quarter => {
      (earlier, later) = (payouts.win(before, id, quarter), payouts.win(after, id, quarter))
      earlier == later
        or (waits_until(after, earlier, time + 10m) and waits_until(after, later, time + 10m))
    })
  })
}

pub fn waits_until(db: State, win: Win?, time: Moment) -> Bool {
  won = win else return true
  mailing = db.mailings.get((won.winner_id, won.game_id)) else return true
  mailing.stage == :waiting_until(time)
}

// So a game that was locked before there was mail never sends any.
pub fn mail_starts_at_the_lock(before: State, after: State) -> Bool {
  after.mailings.all_changes(before.mailings, ((_, game_id), was, _) => {
    was is not none
      or (before.games.get(game_id)?.play is none and after.games.get(game_id)?.play is not none)
  })
}

// ## All the rows

pub fn all_rows_are_valid(db: State) -> Bool {
  claim result == db.is_valid()

  db.squares.all().keys().all(key => db.games.has(key.0))
    and db.handovers.all().keys().all(key => payouts.handover_stands(db, key.0, key.1))
}
