// One game's board, as everyone who is signed in sees it.
import server/backend { User }
import ../share/details { Details }
import ./access
import ./state { State }

pub data Board { key id: Text, details: Details }

export query show(_user: User, db: State, id: Text) -> Board {
  game = access.game(db, id)
  Board { id, details: game.details }
}
