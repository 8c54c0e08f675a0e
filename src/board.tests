import server/scenarios
import ./main { play }
import ./helpers/shop { Shop, anns_row, bos_row, empty_row, shop_with_rows }

fn results(shop: Shop) -> List<Text> {
  shop.ann.send(Server.board.show(shop.game_id)).quarters.map(quarter => {
    fate = match quarter.outcome {
      :won(_) => quarter.winner
      :undecided => "undecided"
      :passed_on => "passed on"
      :unawarded => "unawarded"
    }

    "{fate}: {quarter.prizes.join(", ")}"
  })
}

test "an unclaimed square's prize passes on, and after the fourth quarter goes unawarded"
    with scenarios {
  play(() => {
    shop = shop_with_rows()
    shop.play_quarters([empty_row, anns_row, empty_row, empty_row])
    expect results(shop)
      == ["passed on: Tape", "ann: Tape, Wrench", "passed on: Cutter", "unawarded: Cutter, Torch"]

    shop.land_on([empty_row, empty_row, empty_row, bos_row])
    expect results(shop)[3] == "bo: Tape, Wrench, Cutter, Torch"
    shop.land_on([anns_row, anns_row, bos_row, anns_row])
    expect results(shop) == ["ann: Tape", "ann: Wrench", "bo: Cutter", "ann: Torch"]
  })
}

test "nobody wins a quarter until it's over" with scenarios {
  play(() => {
    shop = shop_with_rows()
    shop.play_quarters([empty_row])
    shop.land_on([empty_row, bos_row])
    expect results(shop)
      == ["passed on: Tape", "undecided: Tape, Wrench", "undecided: Cutter", "undecided: Torch"]
  })
}
