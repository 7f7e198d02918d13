// Puts changes and savings into words.
import ./bundle { Bundle }
import ./changes { Change }
import ./comparison { Comparison }
import ./ledger { Line }
import ./reach { Reference, root }
import ./review { heading_of_change }
import ./sizes

pub fn kind_of(change: Change, both: Comparison) -> Str {
  match change {
    :added(_) if change.is_inner(both) => "From a new component"
    :added(reference) => if reference.from == root { "New entry point" } else { "New reference" }
    :removed(reference) => if reference.from == root {
      "Removed entry point"
    } else {
      "Removed reference"
    }
    :resized(_) => heading_of_change(change, both).label
  }
}

pub fn verdict(over: Int) -> Text {
  if over > 0 { return "{sizes.rounded(over)} over the limit" }
  if over == 0 { "Exactly at the limit" } else { "Fits, with {sizes.rounded(-over)} to spare" }
}

pub fn saving(bytes: Int) -> Text {
  if bytes == 0 { return "Saves nothing" }
  if bytes > 0 { "Saves {sizes.rounded(bytes)}" } else { "Adds {sizes.rounded(-bytes)}" }
}

// What the projection does with a line of shared baggage. What has gone comes back whole or not at
// all, since each of its holders leads to all of it, by references that can't be cut.
pub fn fate(line: Line, projected: Bundle) -> Text {
  staying = line.components.count(component => projected.is_shipped[component])
  if line.cause is :removed(_) {
    return if staying == 0 { "Gone" } else { "Comes back" }
  }

  if staying == 0 { return "Freed" }
  if staying == line.components.size { "Stays" } else { "Partly freed" }
}

// Joins a few items as a sentence would, and counts the rest.
pub fn series(items: [Text], most: Size = 4) -> Text {
  if items.size > most {
    return "{items[..most - 1].join(", ")} and {items.size - most + 1} more"
  }

  last = items.last() else return ""
  if items.size == 1 { last } else { "{items[..items.size - 1].join(", ")} and {last}" }
}

expect series([]) == "" and series(["a"]) == "a" and series(["a", "b", "c"]) == "a, b and c"
expect series(["a", "b", "c", "d"], most: 3) == "a, b and 2 more"

// If there's no room for them all, the largest are named, largest first.
pub fn names(components: [Size], both: Comparison, most: Size = 4) -> Text {
  var listed = components.list()
  if listed.size > most {
    listed.sort_by(c => if both.latest.is_shipped[c] {
      -both.latest.weight(c)
    } else {
      -both.previous.weight(c)
    })
  }

  series(listed.map(component => Text(both.name(component))), most)
}

pub fn titles(changes: [Change], both: Comparison, most: Size = 4) -> Text {
  series(changes.map(change => change.title(both)), most)
}

pub fn route(stops: [Size], both: Comparison) -> Text {
  if stops is [entry] { return both.describe(Reference { from: root, to: entry }) }
  stops.map(stop => Text(both.name(stop))).join(" → ")
}
