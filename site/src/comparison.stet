// Lays two builds over each other, so that a component has one number in both, whatever its name.
import ./build { Build }
import ./bundle { Bundle }
import ./reach { Reference, root }
import ./renames { Pairing }
import ./sizes { Bytes }

// A component's name and team are those of the latest build that has it.
pub data Label { name: Text, team: Text?, former_name: Text? = none }

pub type Comparison {
  pub readonly labels: List<Label>,
  pub readonly previous: Bundle,
  pub readonly latest: Bundle,
}
  claim @previous.count() == @labels.size and @latest.count() == @labels.size

pub fn Comparison.new(previous: Build, latest: Build, pairing: Pairing) -> Comparison {
  claim result.previous.size == previous.size() and result.latest.size == latest.size()

  // A pasted name has no spaces, so the root's can't clash with one.
  var labels: List<Label> = [Label { name: "the build", team: none }]
  var previous_numbers = List<Size>(), latest_numbers = List<Size>()
  for component in previous.components {
    previous_numbers.push(labels.size)
    labels.push(Label { name: component.name, team: component.team })
  }

  for position, component in latest.components {
    if pairing.partners[position] is some(partner) {
      number = previous_numbers[partner]
      latest_numbers.push(number)
      labels[number] = labels[number].succeeded_by(component.name, component.team)
    } else {
      latest_numbers.push(labels.size)
      labels.push(Label { name: component.name, team: component.team })
    }
  }

  Comparison {
    previous: renumbered(previous, previous_numbers, labels.size),
    latest: renumbered(latest, latest_numbers, labels.size),
    labels,
  }
}

fn Label.succeeded_by(self, name: Str, team: Text?) -> Label {
  Label {
    name,
    team: if team is none { @team } else { team },
    former_name: if name == @name { none } else { @name },
  }
}

fn renumbered(build: Build, numbers: [Size], count: Size) -> Bundle {
  claim result.count() == count and result.size == build.size()

  var bytes = List<Bytes>.filled(count, 0)
  for position, component in build.components { bytes[numbers[position]] = component.bytes }

  entries = build.entry_points().map(entry => Reference { from: root, to: numbers[entry] })
  inner = build.references.map(((from, to)) => Reference { from: numbers[from], to: numbers[to] })
  bundle = Bundle(bytes, entries + inner)

  // Pairing and finding the entry points aren't proved, so their work is checked here.
  if bundle.size != build.size() {
    panic("a build's entry points lead to all of its components")
  }

  bundle
}

pub fn Comparison.name(self, component: Size) -> Str { @labels[component].name }

pub fn Comparison.team(self, component: Size) -> Str { @labels[component].team else "No team" }

pub fn Comparison.is_in_both(self, component: Size) -> Bool {
  @previous.is_shipped[component] and @latest.is_shipped[component]
}

pub fn Comparison.describe(self, reference: Reference) -> Text {
  "{@name(reference.from)} → {@name(reference.to)}"
}
