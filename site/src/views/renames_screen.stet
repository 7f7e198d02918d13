// Shows which components were paired as renames, and lets the developer overrule that.
import fields
import text_search
import extra/data_table
import widgets/combobox
import ../announcements
import ../bundle { Bundle }
import ../likeness { Level, Likeness }
import ../renames { Names, Rename }
import ../sizes
import ../workspace
import ./parts { Wrapped, needs_footer }

const most_suggestions = 50

data Row { previous: Text, latest: Text, evidence: Text, growth: Int }
Row is fields.Fields

fn row_for(rename: Rename) -> Row {
  was = workspace.review.previous.components[rename.previous]
  now = workspace.review.latest.components[rename.latest]
  Row {
    previous: was.name,
    latest: now.name,
    evidence: evidence(rename.likeness),
    growth: now.bytes - was.bytes,
  }
}

fn evidence(likeness: Likeness?) -> Text {
  signs = likeness else return "Paired by you"
  found = [name_sign(signs.name), size_sign(signs.size), place_sign(signs.place)]
  found.filter(sign => not sign.is_empty()).map(sign => Text(sign)).join(" · ")
}

table name_sign(level: Level) -> Str {
  :same      => "Same base name"
  :close     => "Similar name"
  :different => ""
}

table size_sign(level: Level) -> Str {
  :same      => "Same size"
  :close     => "Similar size"
  :different => ""
}

table place_sign(level: Level) -> Str {
  :same      => "Same neighbors"
  :close     => "Similar neighbors"
  :different => ""
}

pub view RenamesScreen() {
  <div class="stack">
    <div class="screen-heading">
      <hgroup>
        <h2>"Renamed components"</h2>
        <p>"A pair counts as one component, so it's only charged for how much it grew."</p>
      </hgroup>
    </div>
    <RenameTable/>
    <PairForm/>
  </div>
}

view RenameTable() {
  live rows = workspace.review.pairing.renames.map(row_for)
  live columns = [
    data_table.column("previous", "Previous name", cell_class: "wrap"),
    data_table.column("latest", "Latest name", cell_class: "wrap"),
    data_table.column("evidence", "Why", cell_class: "wrap"),
    data_table.column("growth", "Change in size"),
    data_table.actions_column("Correction", width: 150),
  ]
  live table = data_table.table(@rows, row => row.latest, @columns, default_sort: "previous")

  <section class="panel renames" tabindex="-1">
    <data_table.Search table={@table} label="Search the renames"/>
    <data_table.Table table={@table} label="Renames" empty="Nothing looks like a rename.">
      view cell(row, field) {
        match field {
          "latest" => <strong><Wrapped text={row.latest}/></strong>
          "growth" => "{sizes.exact_change(row.growth)}"
          "actions" => <button
            class="small"
            aria-label="{row.latest} is not a rename"
            on.click={workspace.unpair(Names { previous: row.previous, latest: row.latest })}
          >
            "Not a rename"
          </button>
          else => <Wrapped text="{@table.cell_text(row, field)}"/>
        }
      }
    </data_table.Table>
    if needs_footer(@table.shown_query, @table.page_count) { <data_table.Footer table={@table}/> }
  </section>
}

// The names of the components that only `bundle` has, the largest first.
fn unpaired_in(bundle: Bundle) -> List<Text> {
  both = workspace.review.both
  found = List
    .filled_by(bundle.count(), c => Size(c))
    .filter(c => bundle.is_shipped[c] and not both.is_in_both(c))
  found.sorted_by(c => -bundle.weight(c)).map(c => Text(both.name(c)))
}

view PairForm() {
  live gone = unpaired_in(workspace.review.both.previous)
  live new = unpaired_in(workspace.review.both.latest)
  var previous = ""
  var latest = ""
  var problem: Text? = none

  fn submit() {
    names = Names { previous: @previous.trim(), latest: @latest.trim() }
    if not @gone.has(names.previous) {
      @problem = "Choose a component that has gone, from the first list."
    } else if not @new.has(names.latest) {
      @problem = "Choose a component that's new, from the second list."
    } else {
      workspace.pair(names)
      announcements.paired(names)
      (@previous, @latest, @problem) = ("", "", none)
    }
  }

  <section class="panel">
    <header>
      <h2>"Did it miss one?"</h2>
      <p class="unpaired">
        "{@gone.size.with_commas()} gone and {@new.size.with_commas()} new are unpaired."
      </p>
    </header>
    <form class="pair" on.submit={submit()}>
      <NameField label="Component that has gone" names={@gone} text={edit @previous}/>
      <NameField label="Its new name" names={@new} text={edit @latest}/>
      <button class="primary" disabled={@gone.is_empty() or @new.is_empty()}>"Pair them"</button>
    </form>
    if @problem is some(message) { <p class="danger" role="alert">{message}</p> }
  </section>
}

view NameField(label: Str, names: [Text], edit text: Text) {
  matches = names.filter(name => text_search.contains(name, @text.trim()))

  <label>
    {label}
    <combobox.Combobox
      aria-label={label}
      text={@text}
      options={matches.first_items(most_suggestions)}
      on.input={@text = value}
      on.pick={@text = value}
    >
      view row(name) { <Wrapped text={name}/> }
    </combobox.Combobox>
  </label>
}
