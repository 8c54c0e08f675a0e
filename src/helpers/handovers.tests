// Handing over the first prize in a winner's list, undoing that, and reading the prize desk.
import calls { Seen }
import server/scenarios { TestClient }
import ../prizes { WonPrize }

pub fn first_prize(winner: TestClient) -> WonPrize { copy winner.send(Server.prizes.own())[0] }

pub fn hand_over_call(winner: TestClient) -> calls.ExportCall<()> {
  Server.prizes.hand_over(Seen.of(first_prize(winner).win))
}

pub fn undo_call(winner: TestClient) -> calls.ExportCall<()> {
  prize = first_prize(winner)
  Server.prizes.undo_handover(prize.win, prize.receipt?.at else never)
}

// The wins that the prize desk has as collected or as waiting, as in "Tape for ann".
pub fn desk_wins(staff: TestClient, are_collected: Bool) -> List<Text> {
  staff.send(Server.prizes.desk())
    .filter(entry => (entry.prize.receipt is not none) == are_collected)
    .map(entry => "{entry.prize.prizes.join(" and ")} for {entry.winner}")
}
