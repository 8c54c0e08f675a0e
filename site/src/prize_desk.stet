// The staff's list of winners, where they record each handover.
import fields
import locale
import extra/data_table { DataTable }
import widgets/dialog
import ../../src/account
import ../../src/mail_status { MailStatus }
import ../../src/prizes { DeskEntry, Receipt }
import ./handover_question { HandoverQuestion }
import ./layout { Shell }
import ./table_cells { GameCell, PersonCell }
import ./undone_handovers { UndoneHandovers }

type Status = waiting | collected

// An entry, with the text that the table sorts and searches it by.
data Line {
  entry: DeskEntry,
  winner: Text,
  contact: Text,
  prizes: Text,
  game: Text,
  mail: Text,
  status: Status,
}

Line is fields.Fields

const columns = [
  data_table.column("winner", "Winner", cell_class: "typed", also_shows: ["contact"]),
  data_table.column("prizes", "Prize", cell_class: "typed"),
  data_table.column("game", "Game", cell_class: "typed"),
  data_table.column("mail", "Mail", cell_class: "typed"),
  data_table.column("status", "Status", filter: true, cell_class: "typed"),
  data_table.actions_column("Hand over", width: 130),
]

fn Line.new(entry: DeskEntry) -> Line {
  prize = entry.prize
  Line {
    entry,
    winner: entry.winner,
    contact: if entry.phone is some(phone) { "{entry.email} · {phone}" } else { entry.email },
    prizes: locale.list(prize.prizes),
    game: "{prize.game}, Q{prize.win.quarter}",
    mail: describe_mail(entry.mail).0,
    status: if prize.receipt is none { :waiting } else { :collected },
  }
}

fn Line.id(self) -> Text { "{@entry.prize.win.game_id} {@entry.prize.win.quarter}" }

// Gives what became of it, and then when or why.
fn describe_mail(mail: MailStatus) -> (Text, Text) {
  match mail {
    :sent(at, true) => ("Sent", locale.date_time(at))
    :sent(at, false) => ("Sent, but unconfirmed", locale.date_time(at))
    :waiting => ("Waiting to go", "")
    :wont_go(:turned_off) => ("Won't go", "They turned mail off")
    :wont_go(:disabled) => ("Won't go", "They were disabled")
    :wont_go(:rejected) => ("Won't go", "The address was rejected")
    :wont_go(:no_settings) => ("Won't go", "Mail wasn't set up")
    :older_game => ("Won't go", "Locked before we sent mail")
  }
}

view PrizeDesk() at "/prize-desk" in Shell {
  live entries = await Server.prizes.desk()
  live undone = await Server.prizes.undoings()
  live me = await Server.account.me()
  live lines = @entries.map(entry => Line(entry))
  live table = data_table.table(@lines, line => line.id(), columns, default_sort: "status")
  var asked_about: DeskEntry? = none

  <title>"Prize desk"</title>
  <hgroup>
    <h1>"Prize desk"</h1>
    <p>
      "{@lines.count(line => line.status is :waiting).with_noun("win is", "wins are")} waiting to be collected."
    </p>
  </hgroup>
  <DataTable table={@table} label="Winners" empty="Nobody has won a quarter yet.">
    view cell(line, field) {
      entry = line.entry
      match field {
        "winner" => <PersonCell name={line.winner} contact={line.contact}/>
        "game" => <GameCell
          game_id={entry.prize.win.game_id}
          label={line.game}
          kickoff={entry.prize.kickoff}
        />
        "mail" => <span class="two-lines mail">
          "{line.mail} " <small>{describe_mail(entry.mail).1}</small>
        </span>
        "status" => <StatusCell entry={entry}/>
        "actions" => <ActionCell
          line={line}
          may_undo={@me.may.has(:undo_handovers)}
          on.hand_over={@asked_about = entry}
        />
        else => "{@table.cell_text(line, field)}"
      }
    }
  </DataTable>
  <UndoneHandovers entries={@undone}/>
  if @asked_about is some(entry) {
    <HandoverQuestion entry={entry} on.close={@asked_about = none}/>
  }
}

view StatusCell(entry: DeskEntry) {
  if entry.prize.receipt is some(given) {
    <span class="two-lines">
      "Collected"
      <small>"{given.staff} · {locale.moment_date(given.at)}"</small>
      <small class="email">{entry.staff_email else ""}</small>
    </span>
  } else {
    <span class="badge warning">"Waiting"</span>
  }
}

// What this user can do about a win, or why they can't.
view ActionCell(line: Line, may_undo: Bool, on.hand_over) {
  if line.entry.is_playing {
    <small class="muted why-not">"You have a square in this game, so ask a colleague."</small>
  } else if line.entry.prize.receipt is some(receipt) {
    if may_undo { <UndoButton line={line} receipt={receipt}/> }
  } else {
    <HandoverButton line={line} on.hand_over={on.hand_over()}/>
  }
}

view HandoverButton(line: Line, on.hand_over) {
  <button
    class="small"
    aria-label="Hand over {line.prizes} to {line.winner}"
    on.click={on.hand_over()}
  >
    "Hand over"
  </button>
}

view UndoButton(line: Line, receipt: Receipt) {
  // The question is about the receipt that was pressed, even if there's a newer one by the answer.
  fn undo(pressed: Receipt) {
    detail =
      "{line.prizes} will show as waiting for {line.winner} again, and the undoing stays on record."
    if await dialog.confirm("Undo this handover?", detail, accept: "Undo it") {
      await Server.prizes.undo_handover(line.entry.prize.win, pressed.at)
    }
  }

  <button
    class="small ghost"
    aria-label="Undo handing {line.prizes} to {line.winner}"
    on.click={await undo(receipt)}
  >
    "Undo"
  </button>
}
