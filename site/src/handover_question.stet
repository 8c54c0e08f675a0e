// What staff are asked before a handover is recorded.
import calls { Seen }
import locale
import widgets/dialog
import widgets/toasts
import ../../src/prizes { DeskEntry }

// `entry` is as it was when they pressed "Hand over", and the server refuses it if it has changed.
// This isn't `dialog.confirm`, whose question can vanish when the row that asked it moves or goes.
pub view HandoverQuestion(entry: DeskEntry, on.close) {
  live prizes = locale.list(entry.prize.prizes)

  fn hand_over() {
    // allow(unchecked-edit): the question keeps showing the win that was pressed
    await Server.prizes.hand_over(Seen.of(entry.prize.win)) catch refusal {
      on.close()
      fail refusal
    }

    toasts.show("{@prizes} handed to {entry.winner}.", kind: :success)
    on.close()
  }

  <dialog.AlertDialog
    class="handover"
    aria-labelledby="handover-question"
    aria-describedby="handover-detail"
    on.close={on.close()}
  >
    <div class="stack">
      <h2 id="handover-question">"Hand over {@prizes} to {entry.winner}?"</h2>
      <p id="handover-detail">
        "{entry.email} won Q{entry.prize.win.quarter} of {entry.prize.game} "
        "on {locale.moment_date(entry.prize.kickoff)}."
      </p>
      <div class="row">
        <button class="primary" on.click={await hand_over()}>"Hand it over"</button>
        <button autofocus on.click={on.close()}>"Cancel"</button>
      </div>
    </div>
  </dialog.AlertDialog>
}
