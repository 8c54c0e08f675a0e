import server/scenarios { TestClient }
import ../share/draw { Draw }
import ./main { play }
import ./helpers/accounts { new_customer, signed_in }
import ./helpers/grids { claim_all, draw_of, edit_game, lock_grid, new_game }
import ./helpers/scores { correct_to, finish_quarter }

// A locked game in which Ann has the top row, Bo has the second, and the rest is unclaimed.
pub data RowGame { id: Text, draw: Draw, manager: TestClient, ann: TestClient, bo: TestClient }

pub fn row_game() -> RowGame {
  (manager, ann, bo) = (signed_in("manager"), new_customer("ann"), new_customer("bo"))
  id = new_game(manager)
  edit_game(manager, id, details => details.allowance = 10)
  claim_all(ann, id, [1, 2, 3, 4, 5, 6, 7, 8, 9, 10])
  claim_all(bo, id, [11, 12, 13, 14, 15, 16, 17, 18, 19, 20])
  lock_grid(manager, id)
  RowGame { id, draw: draw_of(ann, id) else never, manager, ann, bo }
}

// Gives each quarter a score that lands in the row of "ann", "bo" or "nobody".
pub fn RowGame.land_on(self, names: [Str]) {
  var totals = List<(Int, Int)>()
  for i, name in names {
    row = match name {
      "ann" => 0
      "bo" => 1
      else => 2
    }

    totals.push((10 * i + @draw.away[row], 0))
  }

  correct_to(@manager, @id, totals)
}

// Plays those quarters to their ends.
pub fn RowGame.play_out(self, names: [Str]) {
  for i in 0..names.size {
    @land_on(names[..i + 1])
    finish_quarter(@manager, @id)
  }
}

fn RowGame.results(self) -> List<Text> {
  @ann.send(Server.board.show(@id)).quarters.map(quarter => {
    fate = match quarter.outcome {
      :won(_) => quarter.winner
      :undecided => "undecided"
      :passed_on => "passed on"
      :unawarded => "unawarded"
    }

    "{fate}: {quarter.prizes.join(", ")}"
  })
}

test "an unclaimed square's prize passes on, and after the fourth quarter goes unawarded"
    with scenarios {
  play(() => {
    game = row_game()
    game.play_out(["nobody", "ann", "nobody", "nobody"])
    expect game.results()
      == ["passed on: Tape", "ann: Tape, Wrench", "passed on: Cutter", "unawarded: Cutter, Torch"]

    game.land_on(["nobody", "nobody", "nobody", "bo"])
    expect game.results()[3] == "bo: Tape, Wrench, Cutter, Torch"
    game.land_on(["ann", "ann", "bo", "ann"])
    expect game.results() == ["ann: Tape", "ann: Wrench", "bo: Cutter", "ann: Torch"]
  })
}

test "nobody wins a quarter until it's over" with scenarios {
  play(() => {
    game = row_game()
    game.play_out(["nobody"])
    game.land_on(["nobody", "bo"])
    expect game.results()
      == ["passed on: Tape", "undecided: Tape, Wrench", "undecided: Cutter", "undecided: Torch"]
  })
}
