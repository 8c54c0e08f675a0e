// Finds the rows that several queries and mutations need, and that anyone who is signed in may see.
import calls
import ./state { Claim, Game, SquareKey, State }

pub fn game(db: State, id: Str) -> Game {
  db.games.get(id) else fail calls.not_found("That game isn't here. It may have been deleted.")
}

// They're in the order of their numbers.
pub fn claims(db: State, game_id: Str) -> List<(SquareKey, Claim)> {
  db.squares.all().under(game_id).to_list()
}
