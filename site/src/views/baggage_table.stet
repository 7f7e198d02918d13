// What several references share, which is charged to none of them.
import fields
import extra/data_table
import ../changes
import ../ledger { Line }
import ../review { heading_of_line }
import ../wording
import ../workspace
import ./parts { Charge, IgnoredRows, SubjectLink, Wrapped, needs_footer }

data Row { place: Int, components: Text, holders: Text, bytes: Int, fate: Text }
Row is fields.Fields

live lines = workspace.agenda.baggage

fn row_for(place: Int, line: Line) -> Row {
  Row {
    place,
    components: wording.names(line.components, workspace.review.both),
    holders: wording.titles(changes.behind(line.cause), workspace.review.both),
    bytes: line.bytes,
    fate: wording.fate(line, workspace.plan.projected),
  }
}

pub view BaggageTable() {
  live rows = List.filled_by(@lines.size, place => row_for(place, @lines[place]))
  live columns = [
    data_table.column("components", "Components", cell_class: "wrap"),
    data_table.column("holders", "Shared by", cell_class: "wrap"),
    data_table.column("bytes", "Size"),
    data_table.column("fate", "Projected"),
  ]
  live table = data_table.table(@rows, row => "{row.place}", @columns, default_sort: "-bytes")

  ignored = workspace.agenda.ignored_baggage

  <section class="panel shared">
    <header>
      <h2>"Shared baggage"</h2>
      <p>"It's charged to nobody, and stays while anything still reaches it."</p>
    </header>
    <data_table.Table
      table={@table}
      label="Shared baggage"
      empty={
        if ignored.count > 0 {
          "All that's shared is small enough to ignore."
        } else {
          "No two changes share anything."
        }
      }
    >
      view cell(row, field) {
        line = @lines.get(row.place) else return
        match field {
          "components" => <SubjectLink subject={:baggage(line.cause)}>
            <strong><Wrapped text={row.components}/></strong>
          </SubjectLink>
          "bytes" => <Charge bytes={row.bytes} tone={heading_of_line(line)}/>
          else => <Wrapped text="{@table.cell_text(row, field)}"/>
        }
      }
    </data_table.Table>
    <IgnoredRows ignored={ignored} one="line" many="lines"/>
    if needs_footer(@table.shown_query, @table.page_count) {
      <data_table.Footer table={@table} label="Pages of shared baggage"/>
    }
  </section>
}
