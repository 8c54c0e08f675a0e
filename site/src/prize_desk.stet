// The staff's list of winners, where they record each handover.
import fields
import locale
import extra/data_table { DataTable }
import widgets/dialog
import ../../src/account
import ../../src/mail_status { MailStatus }
import ../../src/prizes { DeskEntry, Receipt }
import ./handover_question { HandoverQuestion }
import ./layout { Shell }
import ./undone_handovers { UndoneHandovers }

type Status = waiting | collected

// The text that the table sorts and searches.
data Line {
  entry_id: Text,
  winner: Text,
  contact: Text,
  prizes: Text,
  game: Text,
  mail: Text,
  status: Status,
  position: Int,
}

Line is fields.Fields

const columns = [
  data_table.column("winner", "Winner", cell_class: "typed", also_shows: ["contact"]),
  data_table.column("prizes", "Prize", cell_class: "typed"),
  data_table.column("game", "Game", cell_class: "typed"),
  data_table.column("mail", "Mail", cell_class: "typed"),
  data_table.column("status", "Status", filter: true, cell_class: "typed"),
  data_table.actions_column("Hand over", width: 130),
]

fn Line.new(position: Int, entry: DeskEntry) -> Line {
  prize = entry.prize
  Line {
    entry_id: "{prize.win.game_id} {prize.win.quarter}",
    winner: entry.winner,
    contact: if entry.phone is some(phone) { "{entry.email} · {phone}" } else { entry.email },
    prizes: locale.list(prize.prizes),
    game: "{prize.game}, Q{prize.win.quarter}",
    mail: describe_mail(entry.mail).0,
    status: if prize.receipt is none { :waiting } else { :collected },
    position,
  }
}

// Gives what became of it, and then when or why.
fn describe_mail(mail: MailStatus) -> (Text, Text) {
  match mail {
    :sent(at, true) => ("Sent", locale.date_time(at))
    :sent(at, false) => ("Sent, but unconfirmed", locale.date_time(at))
    :waiting => ("Waiting to go", "")
    :wont_go(:turned_off) => ("Won't go", "They turned mail off")
    :wont_go(:disabled) => ("Won't go", "They were disabled")
    :wont_go(:rejected) => ("Won't go", "The address was rejected")
    :wont_go(:no_settings) => ("Won't go", "Mail wasn't set up")
    :older_game => ("Won't go", "Locked before we sent mail")
  }
}

view PrizeDesk() at "/prize-desk" in Shell {
  live entries = await Server.prizes.desk()
  live undone = await Server.prizes.undoings()
  live me = await Server.account.me()
  live lines = List.filled_by(@entries.size, i => Line(i, @entries[i]))
  live table = data_table.table(@lines, line => line.entry_id, columns, default_sort: "status")
  var asked_about: DeskEntry? = none

  <title>"Prize desk"</title>
  <hgroup>
    <h1>"Prize desk"</h1>
    <p>
      "{@lines.count(line => line.status is :waiting).with_noun("win is", "wins are")} waiting to be collected."
    </p>
  </hgroup>
  <DataTable table={@table} label="Winners" empty="Nobody has won a quarter yet.">
    view cell(line, field) {
      entry = @entries.get(line.position) else return
      match field {
        "winner" => <span class="two-lines">
          <strong>{line.winner}</strong> <small>{line.contact}</small>
        </span>
        "game" => <span class="two-lines">
          <a href="/games/{entry.prize.win.game_id}">{line.game}</a>
          <small>{locale.moment_date(entry.prize.kickoff)}</small>
        </span>
        "mail" => <span class="two-lines mail">
          "{line.mail} " <small>{describe_mail(entry.mail).1}</small>
        </span>
        "status" => <StatusCell entry={entry}/>
        "actions" => <HandoverButton
          entry={entry}
          prizes={line.prizes}
          may_undo={@me.may.has(:undo_handovers)}
          on.hand_over={@asked_about = entry}
        />
        else => "{@table.cell_text(line, field)}"
      }
    }
  </DataTable>
  <UndoneHandovers entries={@undone}/>
  if @asked_about is some(entry) {
    <HandoverQuestion entry={entry} on.close={@asked_about = none}/>
  }
}

view StatusCell(entry: DeskEntry) {
  if entry.prize.receipt is some(given) {
    <span class="two-lines">
      "Collected"
      <small>"{given.staff} · {locale.moment_date(given.at)}"</small>
      <small class="email">{entry.staff_email else ""}</small>
    </span>
  } else {
    <span class="badge warning">"Waiting"</span>
  }
}

view HandoverButton(entry: DeskEntry, prizes: Text, may_undo: Bool, on.hand_over) {
  fn undo(receipt: Receipt) {
    detail =
      "{prizes} will show as waiting for {entry.winner} again, and the undoing stays on record."
    if await dialog.confirm("Undo this handover?", detail, accept: "Undo it") {
      await Server.prizes.undo_handover(entry.prize.win, receipt.at)
    }
  }

  if entry.is_playing {
    <small class="muted why-not">"You have a square in this game, so ask a colleague."</small>
  } else if entry.prize.receipt is some(receipt) {
    if not may_undo { return }
    <button
      class="small ghost"
      aria-label="Undo handing {prizes} to {entry.winner}"
      on.click={await undo(receipt)}
    >
      "Undo"
    </button>
  } else {
    <button
      class="small"
      aria-label="Hand over {prizes} to {entry.winner}"
      on.click={on.hand_over()}
    >
      "Hand over"
    </button>
  }
}
