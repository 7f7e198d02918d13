// Every change, with what it's charged and what reversing it would do.
import fields
import extra/data_table
import ../changes { Change }
import ../review { heading_of_change }
import ../wording
import ../workspace
import ./parts { Charge, DecisionButtons, IgnoredRows, Saving, SubjectLink, Wrapped, needs_footer }

// A table's rows can only hold plain fields, so a row finds its change by its place on the agenda.
data Row { place: Int, id: Text, title: Text, kind: Text, team: Text, charged: Int }
Row is fields.Fields

live agenda = workspace.agenda.changes

fn row_for(place: Int, change: Change) -> Row {
  both = workspace.review.both
  Row {
    place,
    id: change.key(both),
    title: change.title(both),
    kind: wording.kind_of(change, both),
    team: change.team(both),
    charged: workspace.review.charge(change),
  }
}

pub view ChangeTable() {
  live rows = List.filled_by(@agenda.size, place => row_for(place, @agenda[place]))
  live columns = [
    data_table.column("title", "Change", cell_class: "wrap", also_shows: ["kind"]),
    data_table.column("team", "Team", filter: true),
    data_table.column("charged", "Charged"),
    data_table.column("saving", "If reversed", numeric: true, has_data: false),
    data_table.column("decision", "Decision", numeric: true, has_data: false),
  ]
  live table = data_table.table(@rows, row => row.id, @columns, default_sort: "-charged")

  ignored = workspace.agenda.ignored_changes

  <section class="panel changes">
    <header>
      <h2>"Changes"</h2>
      <div class="row">
        <data_table.Search table={@table} label="Search the changes"/>
        <data_table.Filter table={@table} field="team"/>
      </div>
    </header>
    <data_table.Table
      table={@table}
      label="Changes"
      empty={
        if ignored.count > 0 {
          "Every change is small enough to ignore."
        } else {
          "Nothing has changed between these builds."
        }
      }
    >
      view cell(row, field) {
        change = @agenda.get(row.place) else return
        match field {
          "title" => <span class="two-lines">
            <SubjectLink subject={:change(change)}>
              <strong><Wrapped text={row.title}/></strong>
            </SubjectLink>
            <small>{row.kind}</small>
          </span>
          "charged" => <Charge
            bytes={row.charged}
            tone={heading_of_change(change, workspace.review.both)}
          />
          "saving" => <Saving change={change}/>
          "decision" => <DecisionButtons change={change} name={row.title}/>
          else => "{row.team}"
        }
      }
    </data_table.Table>
    <IgnoredRows ignored={ignored} one="change" many="changes"/>
    if needs_footer(@table.shown_query, @table.page_count) { <data_table.Footer table={@table}/> }
  </section>
}
