// Where the manager picks a game to copy squares from, and then reads how that went.
import fields
import locale
import text_search
import extra/data_table { Query }
import widgets/combobox { Combobox }
import widgets/dialog
import ../../src/copying { LeftOut, Reason, Report, Source }
import ./table_cells { PersonCell }

pub view CopyDialog(game_id: Text, on.close) {
  var report: Report? = none

  action copy_from(source: Source) {
    skip if running

    question = "Copy the squares from {source.details.title}?"
    detail = "{teams_and_kickoff(source)}. Everyone with squares there gets the same numbers here. No square is taken from anyone, and nobody is mailed."
    if await dialog.confirm(question, detail, accept: "Copy the squares") {
      @report = await Server.copying.copy_squares(game_id, source.id)
    }
  }

  // The report isn't saved, so neither a stray click nor closing too soon may lose it.
  if @report is some(done) {
    <dialog.AlertDialog class="copy-report" aria-label="What was copied" on.close={on.close()}>
      <Outcome report={done} on.close={on.close()}/>
    </dialog.AlertDialog>
  } else {
    <dialog.Dialog aria-label="Copy squares" on.close={if not copy_from.running { on.close() }}>
      <div class="stack">
        <h2>"Copy squares from another game"</h2>
        <SourcePicker game_id={game_id} on.pick={copy_from(value)}/>
        <footer>
          <button disabled={copy_from.running} on.click={on.close()}>"Cancel"</button>
        </footer>
      </div>
    </dialog.Dialog>
  }
}

fn teams_and_kickoff(source: Source) -> Text {
  "{source.details.teams.matchup()} · {locale.date_time(source.details.kickoff)}"
}

view SourcePicker(game_id: Text, on.pick: Source) {
  live sources = Server.copying.sources(game_id)
  var typed = ""
  live matching = (@sources else []).filter(source => {
    text_search.contains("{source.details.title} {teams_and_kickoff(source)}", @typed)
  })

  <Combobox
    aria-label="Game to copy from"
    placeholder="Title or team"
    mode={:always_open}
    no_options="No game matches."
    text={@typed}
    options={@matching}
    on.input={@typed = value}
    on.pick={on.pick(value)}
  >
    view row(source) {
      <span class="two-lines source">
        <strong>{source.details.title}</strong> <small>{teams_and_kickoff(source)}</small>
      </span>
    }
  </Combobox>
  if @sources is some([]) { <p class="muted">"No other game has any claims."</p> }
}

data Line { square: Int, name: Text, email: Text, why: Text }

Line is fields.Fields

const columns = [
  data_table.column("square", "Square", sortable: false),
  data_table.column("name", "For", sortable: false, cell_class: "typed"),
  data_table.column("why", "Why it was left out", sortable: false, cell_class: "typed"),
]

fn Line.new(left: LeftOut) -> Line {
  why: Text = match left.reason {
    :taken_by(other) => "{other.name} ({other.email}) already has it."
    :disabled => "Their account is disabled."
    :now_staff => "They're on the staff now."
    :allowance_reached => "They've reached this game's allowance."
  }

  Line { square: left.square, name: left.person.name, email: left.person.email, why }
}

view Outcome(report: Report, on.close) {
  live lines = report.left_out.map(left => Line(left))
  live table = data_table.table(@lines, line => "{line.square}", columns, Query { page_size: 100 })

  <div class="stack">
    <hgroup>
      // Focusing anything further down would scroll a long report past its start.
      <h2 tabindex="-1" autofocus>
        "{report.added.with_noun("square was", "squares were")} added"
      </h2>
      if @lines.is_empty() {
        <p>"None was left out."</p>
      } else {
        <p>"{@lines.size.with_noun("was", "were")} left out."</p>
      }
    </hgroup>
    if not @lines.is_empty() {
      <data_table.Table table={@table} label="Squares that were left out">
        view cell(line, field) {
          match field {
            "name" => <PersonCell name={line.name} contact={line.email}/>
            else => "{@table.cell_text(line, field)}"
          }
        }
      </data_table.Table>
    }
    <footer><button class="primary" on.click={on.close()}>"Done"</button></footer>
  </div>
}
