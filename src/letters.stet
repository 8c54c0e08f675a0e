// What each mail about a game says. It's written from a Letter alone, which has nothing of anyone
// else, or of a handover.
import ../share/details { Details, Prizes }
import ../share/draw { Digit }
import ../share/grid { Square }
import ../share/scoresheet { Quarter }
import ./payouts { Win }

pub data DrawnSquare { square: Square, away: Digit, home: Digit }

// `lost` is the prizes that they were mailed about and no longer have, each by its own quarter.
pub type News = digits(List<DrawnSquare>) | wins(wins: List<Win>, lost: List<Quarter>)

pub data Letter { game_id: Text, details: Details, news: News }

pub fn Letter.subject(self) -> Text {
  headline = match @news {
    :digits(_) => "Your digits"
    :wins(_, []) => "You won"
    :wins(_, _) => "The score was corrected"
  }

  "{headline}: {@details.title}, {@details.teams.matchup()}"
}

pub fn Letter.body(self, site_url: Href) -> Text {
  news = match @news {
    :digits(squares) => digits_text(@details, squares)
    :wins(wins, []) => "You won!\n\n{wins_text(@details.prizes, wins)}"
    :wins(wins, lost) => correction_text(@details.prizes, wins, lost)
  }

  board: Href = "{site_url}/games/{@game_id}"
  """
    {@details.title}: {@details.teams.matchup()}

    {news}

    See the board: {board}

    You can turn these emails off on your account page.

    """
}

fn digits_text(details: Details, squares: [DrawnSquare]) -> Text {
  teams = details.teams
  lines = squares.map(it => "Square {it.square}: {teams.away} {it.away}, {teams.home} {it.home}")
  "The grid is locked, and these are your digits.\n\n{lines.join("\n")}"
}

fn wins_text(prizes: Prizes, wins: [Win]) -> Text {
  lines = wins.map(
    won => "Q{won.quarter}: {prizes.of_quarters(won.first_prize, won.quarter).join(" and ")}"
  )
  "{lines.join("\n")}\n\nCollect at the counter, if you haven't yet."
}

fn correction_text(prizes: Prizes, wins: [Win], lost: [Quarter]) -> Text {
  lines = lost.map(
    prize => "{prizes.of_quarters(prize, prize)[0]}, the Q{prize} prize, is no longer yours."
  )
  standing = if wins.is_empty() {
    "You now have no prize in this game."
  } else {
    "You now have:\n\n{wins_text(prizes, wins)}"
  }

  "Sorry, the score was corrected.\n\n{lines.join("\n")}\n\n{standing}"
}
