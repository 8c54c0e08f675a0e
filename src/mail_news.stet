// Works out what a player's mail has to say now, from the saved rows. letters.stet words it.
import ../share/draw { Draw }
import ../share/grid { Square }
import ../share/scoresheet { Quarter }
import ./letters { DrawnSquare, Letter, News }
import ./mailings { Errand }
import ./payouts { has_prize }
import ./state { Mailing, MailingKey, Stage, State }

// Whether the last mail that they got may have said that this prize is theirs.
pub spec fn was_promised(db: State, key: MailingKey, prize: Quarter) -> Bool {
  db.mailings.row(key) is some(mailing)
    and ((mailing.last_mailed is some(mailed) and has_prize(mailed.wins, prize))
      or any listed in mailing.maybe_mailed { has_prize(listed, prize) })
}

// Whether it has all their squares or wins and nobody else's, and takes back just what it should.
pub spec fn is_true(db: State, key: MailingKey, written: Letter) -> Bool {
  written.game_id == key.1
    and db.games.row(key.1) is some(game)
    and written.details == game.details
    and match written.news {
      :digits(squares) => game.play is some(play) and are_their_digits(db, key, play.draw, squares)
      :wins(wins, lost) => payouts.are_all_wins_of(db, wins, key.1, key.0)
        and every prize: Quarter {
          lost.has(prize) == (was_promised(db, key, prize) and not has_prize(wins, prize))
        }
    }
}

spec fn are_their_digits(db: State, key: MailingKey, draw: Draw, squares: [DrawnSquare]) -> Bool {
  are_right = every drawn in squares {
    db.squares.row((key.1, drawn.square))?.owner_id == key.0
      and drawn.away == draw.away[(drawn.square - 1) / 10]
      and drawn.home == draw.home[(drawn.square - 1) % 10]
  }

  are_right and every square: Square {
    if db.squares.row((key.1, square))?.owner_id == key.0 {
      any drawn in squares { drawn.square == square }
    }
  }
}

// Returns none if there's nothing to send now.
pub fn letter(db: State, errand: Errand) -> Letter? {
  claim if result is some(written) { is_true(db, errand.key(), written) }
  claim if result?.news is some(:wins(_, _)) { db.mailings.row(errand.key())?.stage == Stage.ready }

  // Once the wait is over, nobody is left believing in a prize that they no longer have.
  claim every prize: Quarter {
    if errand.topic is :wins
        and db.games.row(errand.game_id) is not none
        and db.mailings.row(errand.key())?.stage == Stage.ready
        and was_promised(db, errand.key(), prize)
        and not has_prize(payouts.wins_of(db, errand.game_id, errand.user_id), prize) {
      result?.news is some(:wins(_, lost)) and lost.has(prize)
    }
  }

  mailing = try db.mailings.get(errand.key())
  game = try db.games.get(errand.game_id)
  news: News = match errand.topic {
    :digits if mailing.owes_digits => :digits(drawn_squares(db, errand.key(), try game.play?.draw))
    :wins if mailing.stage is :ready => try news_of_wins(db, errand.key(), mailing)
    else => return none
  }

  Letter { game_id: errand.game_id, details: game.details, news }
}

fn drawn_squares(db: State, key: MailingKey, draw: Draw) -> List<DrawnSquare> {
  claim are_their_digits(db, key, draw, result)

  var squares = List<DrawnSquare>()
  for square in 1..=100 {
    if db.squares.get((key.1, square))?.owner_id == key.0 {
      (away, home) = (draw.away[grid.row_of(square)], draw.home[grid.column_of(square)])
      squares.push(DrawnSquare { square, away, home })
    }
  }

  squares
}

// Returns none if their wins are just what they were last mailed, whichever mail that was.
fn news_of_wins(db: State, key: MailingKey, mailing: Mailing) -> News? {
  wins = payouts.wins_of(db, key.1, key.0)
  mailed = mailing.maybe_mailed + [mailing.last_mailed?.wins else []]
  if mailed.all(listed => listed == wins) { return none }
  lost = scoresheet.quarters.filter(prize => {
    mailed.any(listed => has_prize(listed, prize)) and not has_prize(wins, prize)
  })

  :wins(wins, lost)
}
