// Charges every byte of the difference between two versions of an app to one cause.
//
// A component that's in both versions answers for its own change in size. One that's in only one of
// them is charged to the *doors* that lead to it. A door is a reference from a component that's in
// both versions to one that isn't, so it's where somebody pulled something in or let it go.
import ./bundle { Bundle }
import ./reach { Reference, is_reachable }

// What keeps a component in the one version that has it.
pub type Hold = alone(Reference) | shared(List<Reference>)

pub type Cause = added(Hold) | removed(Hold) | resized(Size)

pub data Line { cause: Cause, components: List<Size>, bytes: Int }

pub fn Hold.references(self) -> List<Reference> {
  match self {
    :alone(reference) => [reference]
    :shared(references) => references
  }
}

// A reference has sole charge of a component only if there's no other way to it, and shares it only
// if there is.
spec fn is_true_hold(bundle: Bundle, component: Int, hold: Hold) -> Bool {
  references = bundle.wiring.references
  match hold {
    :alone(door) => references.has(door) and not is_reachable(references, door, component)
    :shared(doors) => every door in doors {
      references.has(door) and is_reachable(references, door, component)
    }
  }
}

pub spec fn is_true_cause(before: Bundle, after: Bundle, component: Int, cause: Cause) -> Bool {
  0 <= component < after.count() and component < before.count() and match cause {
    :added(hold) => after.is_shipped[component]
      and not before.is_shipped[component]
      and is_true_hold(after, component, hold)
    :removed(hold) => before.is_shipped[component]
      and not after.is_shipped[component]
      and is_true_hold(before, component, hold)
    :resized(resized) =>
      resized == component and before.is_shipped[component] and after.is_shipped[component]
  }
}

pub spec fn is_true_line(before: Bundle, after: Bundle, line: Line) -> Bool {
  (every c in line.components { is_true_cause(before, after, c, line.cause) })
    and line.bytes == line.components.sum(c => growth(before, after, c))
}

pub fn growth(before: Bundle, after: Bundle, component: Int) -> Int {
  after.weight(component) - before.weight(component)
}

// One line for each cause, with the largest growth first.
pub fn explain(before: Bundle, after: Bundle) -> List<Line> {
  require before.count() == after.count()
  claim result.sum(line => line.bytes) == after.size - before.size
  claim every line in result { is_true_line(before, after, line) }

  var lines = Map<Cause, Line>()
  for component, found in causes(before, after) {
    invariant lines.values().sum(line => line.bytes)
      == range_list(0, component).sum(c => growth(before, after, c))
    invariant every key, line in lines { line.cause == key and is_true_line(before, after, line) }

    cause = found else continue
    edit line = lines.get_or_insert(cause, Line { cause, components: [], bytes: 0 })
    line.components.push(component)
    line.bytes += growth(before, after, component)
  }

  lines.values().sorted_by(line => -line.bytes)
}

// Each component's cause, which is none if the component hasn't changed.
fn causes(before: Bundle, after: Bundle) -> List<Cause?> {
  require before.count() == after.count()
  claim result.size == after.count()
  claim every c, found in result {
    if found is some(cause) {
      is_true_cause(before, after, c, cause)
    } else {
      growth(before, after, c) == 0
    }
  }

  (arrivals, departures) = (holds(after, before), holds(before, after))
  List<Cause?>.filled_by(after.count(), c => match (before.is_shipped[c], after.is_shipped[c]) {
    (false, true) => :added(arrivals[c])
    (true, false) => :removed(departures[c])
    (true, true) if before.bytes[c] != after.bytes[c] => :resized(c)
    else => none
  })
}

// The hold on each component that `bundle` ships and `other` doesn't.
fn holds(bundle: Bundle, other: Bundle) -> List<Hold> {
  require bundle.count() == other.count()
  claim result.size == bundle.count()
  claim every c, hold in result { is_true_hold(bundle, c, hold) }

  var found = List<Hold>.filled(bundle.count(), :shared([]))
  for door in bundle.wiring.references {
    is_door =
      bundle.is_shipped[door.from] and other.is_shipped[door.from] and not other.is_shipped[door.to]
    if not is_door { continue }

    stays = bundle.wiring.reached(cut: door)
    for component in behind(door, bundle, other) {
      if not stays[component] {
        found[component] = :alone(door)
      } else if edit found[component] is :shared(doors) {
        doors.push(door)
      }
    }
  }

  found
}

// What a door leads to in `bundle`, stopping at whatever `other` has too.
pub fn behind(door: Reference, bundle: Bundle, other: Bundle) -> List<Size> {
  var found = Set<Size>.of([door.to]), at = 0
  while at < found.size {
    for target in bundle.wiring.targets_of(copy found.key_at(at)) {
      if not other.is_shipped[target] { found.add(target) }
    }

    at += 1
  }

  found.into_list()
}
