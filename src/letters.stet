// What each mail about a game says. It's written from a Letter alone, which has nothing of anyone
// else, or of a handover.
import ../share/details { Details }
import ../share/draw { Digit }
import ../share/grid { Square }

pub data DrawnSquare { square: Square, away: Digit, home: Digit }

pub type News = digits(List<DrawnSquare>)

pub data Letter { game_id: Text, details: Details, news: News }

pub fn Letter.subject(self) -> Text {
  headline = match @news {
    :digits(_) => "Your digits"
  }

  "{headline}: {@details.title}, {@details.teams.matchup()}"
}

pub fn Letter.body(self, site_url: Href) -> Text {
  news = match @news {
    :digits(squares) => digits_text(@details, squares)
  }

  board: Href = "{site_url}/games/{@game_id}"
  """
    {@details.title}: {@details.teams.matchup()}

    {news}

    See the board: {board}

    You can turn these emails off on your account page.

    """
}

fn digits_text(details: Details, squares: [DrawnSquare]) -> Text {
  teams = details.teams
  lines = squares.map(it => "Square {it.square}: {teams.away} {it.away}, {teams.home} {it.home}")
  "The grid is locked, and these are your digits.\n\n{lines.join("\n")}"
}
