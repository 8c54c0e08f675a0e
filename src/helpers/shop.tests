// The shop that most scenes start from, and the usual ways to fill its grid.
import server/scenarios { TestClient }
import ../../share/details { Details }
import ../../share/draw { Draw }
import ../../share/grid { Square }
import ../games
import ./accounts { invited, new_customer, signed_in }
import ./grids { claim_all, draw_of, lock_grid, owners, sample_details }
import ./scores { end_on, land_on }

// Sam is staff, and Ann and Bo are customers who have accepted.
pub data Shop {
  game_id: Text,
  manager: TestClient,
  sam: TestClient,
  ann: TestClient,
  bo: TestClient,
}

// Its game is open, and has no claims.
pub fn new_shop(details: Details = sample_details()) -> Shop {
  (manager, (sam, _)) = (signed_in("manager"), invited("sam", :staff))
  (ann, bo) = (new_customer("ann"), new_customer("bo"))
  Shop { game_id: manager.send(Server.games.create(details)), manager, sam, ann, bo }
}

pub fn Shop.owners(self) -> List<Text> { owners(@manager, @game_id) }

pub fn Shop.lock(self) { lock_grid(@manager, @game_id) }

pub fn Shop.draw(self) -> Draw { draw_of(@sam, @game_id) else never }

// Sam enters the scores for these three.
pub fn Shop.land_on(self, squares: [Square]) { land_on(@sam, @game_id, squares) }

pub fn Shop.end_on(self, squares: [Square]) { end_on(@sam, @game_id, squares) }

// Plays a quarter for each of those squares, from the first quarter on, and ends it there.
pub fn Shop.play_quarters(self, squares: [Square]) {
  for i in 0..squares.size { @end_on(squares[..i + 1]) }
}

// ## Whole rows
// Here the away team's score alone decides who wins.

// These are the first squares of the top three rows.
pub const anns_row: Square = 1
pub const bos_row: Square = 11
pub const empty_row: Square = 21

// Its game is locked. Ann has the top row, Bo has the second, and the rest is unclaimed.
pub fn shop_with_rows() -> Shop {
  shop = new_shop(Details { ..sample_details(), allowance: 10 })
  claim_all(shop.ann, shop.game_id, List.filled_by(10, i => Square(anns_row + i)))
  claim_all(shop.bo, shop.game_id, List.filled_by(10, i => Square(bos_row + i)))
  shop.lock()
  shop
}
