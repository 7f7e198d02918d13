// Lays two builds over each other, so that a component has one number in both, whatever its name.
import ./build { Build, Component }
import ./bundle { Bundle }
import ./reach { Reference, root }
import ./renames { Pairing }
import ./sizes { Bytes }
import ./teams { Spellings, first_spelling }

// A component's name and team are those of the latest build that gives it one. Each team has
// one spelling.
pub data Label { name: Text, team: Text?, former_name: Text? = none }

pub type Comparison {
  pub readonly labels: List<Label>,
  pub readonly previous: Bundle,
  pub readonly latest: Bundle,

  // The number that was given to each of a listing's components.
  previous_numbers: ProofOnly<List<Size>>,
  latest_numbers: ProofOnly<List<Size>>,
}
  claim @previous.count() == @labels.size and @latest.count() == @labels.size

// Whether a bundle has just a listing's sizes and references, and keeps its declared entry points.
spec fn is_copy_of(bundle: Bundle, build: Build, numbers: [Size]) -> Bool {
  references = bundle.wiring.references
  is_numbering(numbers, build, bundle.count())
    and (every at, component in build.components { bundle.bytes[numbers[at]] == component.bytes })
    and (every entry in build.declared_entries {
      references.has(Reference { from: root, to: numbers[entry] })
    })
    and (every (from, to) in build.references {
      references.has(Reference { from: numbers[from], to: numbers[to] })
    })
    and every r in references {
      r.from == root
        or any (from, to) in build.references { r.from == numbers[from] and r.to == numbers[to] }
    }
}

spec fn is_numbering(numbers: [Size], build: Build, count: Int) -> Bool {
  numbers.size == build.components.size
    and numbers.all_distinct(number => number)
    and every number in numbers { root < number < count }
}

// Work on a component goes to its latest team. Its previous one only stands in if it now has none.
spec fn latest_team(component: Component, partner: Size?, previous: Build) -> Text? {
  match (component.team, partner) {
    (none, some(was)) => previous.components.get(was)?.team
    else => component.team
  }
}

// Whether all that's compared is what was pasted, with a pair as one component.
pub spec fn Comparison.is_of(self, previous: Build, latest: Build, pairing: Pairing) -> Bool {
  is_copy_of(@previous, previous, @previous_numbers)
    and is_copy_of(@latest, latest, @latest_numbers)
    and pairing.partners.size >= latest.components.size
    and (every now, number in @latest_numbers {
      team = latest_team(latest.components[now], pairing.partners[now], previous)
      @labels[number].name == latest.components[now].name
        and @labels[number].team == first_spelling(team, previous, latest)
        and every was, earlier in @previous_numbers {
          (number == earlier) == (pairing.partners[now] == was)
        }
    })
    and every was, number in @previous_numbers {
      component = previous.components[was]
      team = first_spelling(component.team, previous, latest)
      @latest_numbers.has(number) or @labels[number] == Label { name: component.name, team }
    }
}

// What the previous build packaged without a reference can't be saved by cutting one. It stays an
// entry point for as long as it's listed, unless the developer has taken it off an `entry:` line.
pub spec fn Comparison.keeps_entry_points(self, previous: Build) -> Bool {
  every was, number in @previous_numbers {
    entry = Reference { from: root, to: number }
    if @previous.wiring.references.has(entry) and @latest_numbers.has(number) {
      @latest.wiring.references.has(entry) or previous.declared_entries.has(was)
    }
  }
}

pub fn Comparison.new(previous: Build, latest: Build, pairing: Pairing) -> Comparison {
  claim result.previous.size == previous.size() and result.latest.size == latest.size()
  claim result.is_of(previous, latest, pairing)
  claim result.keeps_entry_points(previous)

  var labels: List<Label> = [Label { name: "the build", team: none }]
  var previous_numbers = List<Size>(), latest_numbers = List<Size>()
  for position, component in previous.components {
    invariant labels.size == position + 1 and previous_numbers.size == position
    invariant every was, number in previous_numbers {
      number == was + 1
        and labels[number]
          == Label { name: previous.components[was].name, team: previous.components[was].team }
    }

    previous_numbers.push(labels.size)
    labels.push(Label { name: component.name, team: component.team })
  }

  for position, component in latest.components {
    invariant latest_numbers.size == position
      and labels.size > previous_numbers.size
      and position <= pairing.partners.size
    invariant every now, number in latest_numbers {
      number < labels.size
        and (if pairing.partners[now] is some(was) {
          number == was + 1 and was < previous_numbers.size
        } else {
          number > previous_numbers.size
        })
        and labels[number].name == latest.components[now].name
        and labels[number].team
          == latest_team(latest.components[now], pairing.partners[now], previous)
    }

    invariant every was, earlier in previous.components {
      latest_numbers.has(was + 1)
        or labels[was + 1] == Label { name: earlier.name, team: earlier.team }
    }

    if pairing.partners[position] is some(partner) {
      number = previous_numbers[partner]
      latest_numbers.push(number)
      labels[number] = labels[number].succeeded_by(component.name, component.team)
    } else {
      latest_numbers.push(labels.size)
      labels.push(Label { name: component.name, team: component.team })
    }
  }

  spellings = Spellings(previous, latest)
  Comparison {
    previous: renumbered(previous, previous_numbers, labels.size, previous.entry_points()),
    latest: renumbered(
      latest,
      latest_numbers,
      labels.size,
      latest.entry_points(lasting_entries(previous, pairing)),
    ),
    labels: labels.map(label => Label { ..label, team: spellings.of(label.team) }),
    previous_numbers: proof_only(previous_numbers),
    latest_numbers: proof_only(latest_numbers),
  }
}

// Where the latest build lists the entry points that the previous one had without declaring them.
pub fn lasting_entries(previous: Build, pairing: Pairing) -> List<Size> {
  claim every now, partner in pairing.partners {
    if partner is some(was) and previous.entry_points().has(was) {
      result.has(now) or previous.declared_entries.has(was)
    }
  }

  undeclared = Set.of(previous.entry_points()).difference(Set.of(previous.declared_entries))
  var found = List<Size>()
  for now, partner in pairing.partners {
    if partner is some(was) and undeclared.has(was) { found.push(now) }
  }

  found
}

fn Label.succeeded_by(self, name: Str, team: Text?) -> Label {
  Label {
    name,
    team: if team is none { @team } else { team },
    former_name: if name == @name { none } else { @name },
  }
}

fn renumbered(build: Build, numbers: [Size], count: Size, entries: [Size]) -> Bundle {
  proved require is_numbering(numbers, build, count)
  proved require every entry in build.declared_entries { entries.has(entry) }
  claim result.count() == count and result.size == build.size()
  claim is_copy_of(result, build, numbers)
  claim every at, number in numbers {
    result.wiring.references.has(Reference { from: root, to: number }) == entries.has(at)
  }

  var bytes = List<Bytes>.filled(count, 0)
  for position, component in build.components { bytes[numbers[position]] = component.bytes }

  outer = entries.map(entry => Reference { from: root, to: numbers[entry] })
  inner = build.references.map(((from, to)) => Reference { from: numbers[from], to: numbers[to] })
  bundle = Bundle(bytes, outer + inner)

  // Finding the entry points isn't proved, so its work is checked here.
  if bundle.size != build.size() {
    panic("a build's entry points lead to all of its components")
  }

  bundle
}

pub fn Comparison.name(self, component: Size) -> Str { @labels[component].name }

pub fn Comparison.team(self, component: Size) -> Str { @labels[component].team else "No team" }

pub fn Comparison.is_in_both(self, component: Size) -> Bool {
  @previous.is_shipped[component] and @latest.is_shipped[component]
}

pub fn Comparison.describe(self, reference: Reference) -> Text {
  "{@name(reference.from)} → {@name(reference.to)}"
}

// Each component's number in a later comparison. It's the one there that has the same previous
// name, or failing that its own name. The root goes by its number, since a file can have its name.
pub fn Comparison.numbers_in(self, later: Comparison) -> List<Size?> {
  var by_previous_name = Map<Text, Size>(), by_name = Map<Text, Size>()
  for c in root + 1..later.labels.size {
    if later.previous_name(c) is some(name) { by_previous_name[name] = c }
    by_name[later.name(c)] = c
  }

  var paired = List<Size?>.filled_by(@labels.size, c => by_previous_name.get(try @previous_name(c)))
  paired[root] = root
  taken = Set.of(paired.filter_map(number => number))
  by_name.retain((_, number) => not taken.has(number))
  List<Size?>.filled_by(@labels.size, c => paired[c] else try by_name.get(@name(c)))
}

fn Comparison.previous_name(self, component: Size) -> Text? {
  label = @labels[component]
  if @previous.is_shipped[component] { label.former_name else label.name } else { none }
}
