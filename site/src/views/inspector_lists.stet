// The lists in the inspector. Each draws nothing if it's empty.
import ../bundle { Bundle }
import ../changes { Change }
import ../sizes
import ../wording
import ../workspace
import ./parts { ReverseButton, Saving, SubjectLink, Wrapped }

const first_rows = 5
const more_rows = 25

pub view ComponentList(title: Str, components: [Size], bundle: Bundle) {
  if components.is_empty() { return }

  total = components.sum(component => bundle.weight(component))
  largest_first = components.sorted_by(component => -bundle.weight(component))

  <Rows class="components" title={title} figure={sizes.rounded(total)} count={components.size}>
    view row(at) {
      component = largest_first[at]
      <span class="name" class.out={not workspace.plan.projected.is_shipped[component]}>
        <Wrapped text={workspace.review.both.name(component)}/>
      </span>
      <span class="share" aria-hidden="true">
        <span style.width="{bundle.weight(component) * 100 / max(total, 1)}%"></span>
      </span>
      <span class="size">{sizes.rounded(bundle.weight(component))}</span>
    }
  </Rows>
}

// The shared lines that a change has a part in.
pub view Baggage(title: Str, change: Change) {
  both = workspace.review.both
  lines = workspace.review.shared_lines().filter(line => changes.behind(line.cause).has(change))

  if lines.is_empty() { return }

  <Rows
    class="baggage"
    title={title}
    figure={sizes.rounded(lines.sum(line => line.bytes).abs())}
    count={lines.size}
  >
    view row(at) {
      line = lines[at]
      others = changes.behind(line.cause).filter(other => other != change)
      <span class="two-lines name">
        <SubjectLink subject={:baggage(line.cause)}>
          <Wrapped text={wording.names(line.components, both, most: 3)}/>
        </SubjectLink>
        <small><Wrapped text="with {wording.titles(others, both, most: 3)}"/></small>
      </span>
      <span class="two-lines size">
        <span>{sizes.rounded(line.bytes.abs())}</span>
        <small>{wording.fate(line, workspace.plan.projected)}</small>
      </span>
    }
  </Rows>
}

pub view ChangeList(title: Str, listed: [Change]) {
  if listed.is_empty() { return }

  <Rows class="cuts" title={title} figure="" count={listed.size}>
    view row(at) {
      change = listed[at]
      name = change.title(workspace.review.both)
      <span class="two-lines name">
        <SubjectLink subject={:change(change)}><Wrapped text={name}/></SubjectLink>
        <small><Saving change={change}/></small>
      </span>
      <ReverseButton change={change} name="{name} from here"/>
    }
  </Rows>
}

// A long list starts short, since each row of changes costs a search of the whole app.
view Rows(title: Str, figure: Str, count: Size, row: view(Size), ...section) {
  var shown = first_rows

  <section ...>
    <h3>{title}<span>{figure}</span></h3>
    <ul>
      for at in 0..min(count, @shown) { <li>row(at)</li> }
    </ul>
    if count > @shown {
      <button class="link" on.click={@shown += more_rows}>
        "Show {min(more_rows, count - @shown)} more"
      </button>
    }
  </section>
}

pub view RouteLine(label: Str, stops: [Size]) {
  <p class="route">
    <Wrapped text="{label} "/> <strong>
      <Wrapped text={wording.route(stops, workspace.review.both)}/>
    </strong>
  </p>
}
