// A shop with five customers, for the scenes about mail, handovers, invitations and copying.
import server/scenarios { Checkpoint, checkpoint, wait }
import ../../share/details { Details }
import ../../share/grid { Square }
import ../people
import ../squares
import ./accounts { listed_id, new_customer }
import ./calendar { on_sunday, skip_to, sunday }
import ./grids { claim_all, later_game, sample_details }
import ./shop { Shop, new_shop }

// Its game is open, and unless it's given other details it closes on Sunday at 17:30. Ann has
// squares 1 and 12, Bo has 2, Cy has 3, Di has one more, and Ed has none. Cy hasn't accepted his
// invitation.
pub fn shop_with_regulars(
  details: Details = Details { ..sample_details(), closing_time: sunday("17:30") },
  dis_square: Square = 4,
) -> Shop {
  shop = new_shop(details)
  shop.sam.send(Server.people.invite("cy", "cy@example.com", :customer))
  claim_all(shop.ann, shop.game_id, [12, 1])
  claim_all(shop.bo, shop.game_id, [2])
  shop.sam.send(Server.squares.claim_for(shop.game_id, 3, listed_id(shop.sam, "cy")))
  claim_all(new_customer("di"), shop.game_id, [dis_square])
  _ = new_customer("ed")
  shop
}

// Where a generated test may have a quarter land.
pub table Holder | square: Square {
  ann            | 1
  bo             | 2
  nobody         | 100
}

// Ann has won Tape, Bo Wrench, Cy Cutter and Di Torch, and nobody has collected.
pub fn shop_with_four_winners() -> Shop {
  shop = shop_with_regulars()
  shop.lock()
  shop.play_quarters([1, 2, 3, 4])
  shop
}

// Runs a scene from just before 9:00, when the grid is locked and everyone has had their digits.
// The checkpoint is from then, for reading the mail that follows.
pub fn on_monday(scene: fn(Shop, Checkpoint)) {
  on_sunday("17:00", _ => {
    shop = shop_with_regulars()
    shop.lock()
    wait(2s)
    skip_to("08:55")
    scene(shop, checkpoint())
  })
}

// Ann wins Q1 at 9:00 and Q3 at 9:02, Q2 is unclaimed, and Bo wins Q4 at 9:03.
pub fn play_a_quarter_a_minute(shop: Shop) {
  squares: List<Square> = [1, 100, 12, 2]
  for i in 0..4 {
    skip_to("09:0{i}")
    shop.end_on(squares[..i + 1])
  }
}

// Returns a shop whose game is Week 2, which is empty, and the id of Week 1, which is finished and
// has the `usual_squares`.
pub fn two_weeks() -> (Shop, Text) {
  shop = shop_with_regulars(Details { ..sample_details(), title: "Week 1" }, dis_square: 100)
  shop.lock()
  shop.play_quarters([1, 1, 1, 1])
  wait(11m, jumps: 11)  // By then, Ann has been mailed that she won.
  (Shop { ..shop, game_id: later_game(shop.manager, "Week 2", 7) }, copy shop.game_id)
}

pub const usual_squares: List<Text> = ["1 ann", "2 bo", "3 cy", "12 ann", "100 di"]
