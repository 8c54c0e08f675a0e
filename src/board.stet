// One game's board, as everyone who is signed in sees it.
import server/backend { User }
import ../share/details { Details }
import ../share/grid { Square }
import ./access
import ./account
import ./state { Play, State }

pub data Holding { key square: Square, owner_id: Text, name: Text }

pub data Board { key id: Text, details: Details, claims: List<Holding>, play: Play? }

export query show(_user: User, db: State, id: Text) -> Board {
  game = access.game(db, id)
  Board { id, details: game.details, claims: holdings(db, id), play: game.play }
}

fn holdings(db: State, game_id: Str) -> List<Holding> {
  access.claims(db, game_id).map(((key, held)) => Holding {
    square: key.1,
    owner_id: held.owner_id,
    name: account.name_of(db, held.owner_id),
  })
}
