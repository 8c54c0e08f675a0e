// The prize desk's list of handovers that were undone.
import fields
import locale
import extra/data_table { DataTable }
import ../../src/account { Contact }
import ../../src/undo_history { HistoryEntry }
import ./table_cells { GameCell, PersonCell }

// An entry, with the text that the table searches it by.
data Line {
  entry: HistoryEntry,
  winner: Text,
  email: Text,
  prizes: Text,
  game: Text,
  handed: Text,
  undone: Text,
}

Line is fields.Fields

// None sorts, so the newest is always first.
const columns = [
  data_table.column("winner", "Winner", sortable: false, cell_class: "typed", also_shows: [
    "email",
  ]),
  data_table.column("prizes", "Prize", sortable: false, cell_class: "typed"),
  data_table.column("game", "Game", sortable: false, cell_class: "typed"),
  data_table.column("handed", "Handed over by", sortable: false, cell_class: "typed"),
  data_table.column("undone", "Undone by", sortable: false, cell_class: "typed"),
]

fn Line.new(entry: HistoryEntry) -> Line {
  undone = entry.undone
  Line {
    entry,
    winner: entry.winner.name,
    email: entry.winner.email,
    prizes: locale.list(undone.prizes),
    game: "{undone.game}, Q{undone.quarter}",
    handed: "{entry.staff.name} {entry.staff.email}",
    undone: "{entry.manager.name} {entry.manager.email}",
  }
}

pub view UndoneHandovers(entries: List<HistoryEntry>) {
  live lines = entries.map(entry => Line(entry))
  live table = data_table.table(@lines, line => "{line.entry.undone.number}", columns)

  <section class="undone">
    <h2>"Undone handovers"</h2>
    <DataTable table={@table} label="Undone handovers" empty="No handover has been undone.">
      view cell(line, field) {
        entry = line.entry
        match field {
          "winner" => <PersonCell name={line.winner} contact={line.email}/>
          "game" => <GameCell
            game_id={entry.undone.game_id}
            label={line.game}
            kickoff={entry.undone.kickoff}
          />
          "handed" => <WhoAndWhen person={entry.staff} at={entry.undone.handed_at}/>
          "undone" => <WhoAndWhen person={entry.manager} at={entry.undone.undone_at}/>
          else => "{@table.cell_text(line, field)}"
        }
      }
    </DataTable>
  </section>
}

view WhoAndWhen(person: Contact, at: Moment) {
  <span class="two-lines">
    {person.name}
    <small class="email">{person.email}</small>
    <small>{locale.date_time(at)}</small>
  </span>
}
