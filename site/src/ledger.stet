// Charges every byte of the difference between two versions of an app to one cause.
//
// A component that's in both versions answers for its own change in size. One that's in only one of
// them is charged to the *doors* that lead to it. A door is a reference from a component that's in
// both versions to one that isn't, so it's where somebody pulled something in or let it go.
import ./bundle { Bundle }
import ./reach { Reference, Route, is_reachable, is_step }

part proofs/ledger

// What keeps a component in the one version that has it.
pub type Hold = alone(Reference) | shared(List<Reference>)

pub type Cause = added(Hold) | removed(Hold) | resized(Size)

pub data Line { cause: Cause, components: List<Size>, bytes: Int }

pub fn Hold.references(self) -> List<Reference> {
  match self {
    :alone(reference) => [reference]
    :shared(references) => references
  }
}

// Whether a walk starts at a door's far side, and then only visits what `other` doesn't ship.
spec fn stays_behind(
  door: Reference,
  bundle: Bundle,
  other: Bundle,
  route: Route,
  end: Int,
) -> Bool {
  stops = route.stops
  stops.size > 0
    and stops[0] == door.to
    and stops[stops.size - 1] == end
    and every i in 1..stops.size {
      is_step(bundle.wiring.references, none, stops[i - 1], stops[i]) and not other.ships(stops[i])
    }
}

spec fn is_behind(door: Reference, bundle: Bundle, other: Bundle, component: Int) -> Bool {
  any route: Route { stays_behind(door, bundle, other, route, component) }
}

pub spec fn is_door(door: Reference, bundle: Bundle, other: Bundle) -> Bool {
  bundle.wiring.references.has(door)
    and bundle.ships(door.from)
    and other.ships(door.from)
    and not other.ships(door.to)
}

// Whether this is a reference by which an old component pulls in a new one, directly or through
// other new ones.
pub spec fn pulls_in(door: Reference, bundle: Bundle, other: Bundle, component: Int) -> Bool {
  is_door(door, bundle, other) and is_behind(door, bundle, other, component)
}

// A component is charged to a reference that pulls it in, if there's no other way to it. Otherwise
// it's shared by all that pull it in, and there are at least two.
pub spec fn is_true_hold(bundle: Bundle, other: Bundle, component: Int, hold: Hold) -> Bool {
  references = bundle.wiring.references
  match hold {
    :alone(door) =>
      pulls_in(door, bundle, other, component) and not is_reachable(references, door, component)
    :shared(doors) => doors.size >= 2
      and (every door in doors {
        pulls_in(door, bundle, other, component) and is_reachable(references, door, component)
      })
      and every door in references {
        if pulls_in(door, bundle, other, component) { doors.has(door) }
      }
  }
}

// So whatever a reference pulls in and alone keeps is charged to it, and to nothing else.
pub proof fn sole_keeper_is_charged(
  bundle: Bundle,
  other: Bundle,
  component: Int,
  hold: Hold,
  door: Reference,
) {
  require is_true_hold(bundle, other, component, hold)
  require pulls_in(door, bundle, other, component)
  require not is_reachable(bundle.wiring.references, door, component)
  claim hold == :alone(door)

  if hold is :alone(rival) and rival != door {
    one_door_comes_first(bundle, other, door, rival, component)
  }
}

pub spec fn is_true_cause(before: Bundle, after: Bundle, component: Int, cause: Cause) -> Bool {
  0 <= component < after.count() and component < before.count() and match cause {
    :added(hold) => after.is_shipped[component]
      and not before.is_shipped[component]
      and is_true_hold(after, before, component, hold)
    :removed(hold) => before.is_shipped[component]
      and not after.is_shipped[component]
      and is_true_hold(before, after, component, hold)
    :resized(resized) => resized == component
      and before.is_shipped[component]
      and after.is_shipped[component]
      and before.bytes[component] != after.bytes[component]
  }
}

pub spec fn is_true_line(before: Bundle, after: Bundle, line: Line) -> Bool {
  line.components.size > 0
    and line.components.all_distinct(c => c)
    and (every c in line.components { is_true_cause(before, after, c, line.cause) })
    and line.bytes == line.components.sum(c => growth(before, after, c))
}

pub spec fn has_changed(before: Bundle, after: Bundle, component: Int) -> Bool {
  before.ships(component) != after.ships(component) or growth(before, after, component) != 0
}

// Each component that has changed is on a line, and on no other.
pub spec fn has_each_change_once(before: Bundle, after: Bundle, lines: [Line]) -> Bool {
  (every c in 0..after.count() {
    if has_changed(before, after, c) {
      any line in lines { line.components.has(c) }
    }
  })
    and every line in lines {
      every other in lines {
        every c in line.components {
          if other.components.has(c) { line.cause == other.cause }
        }
      }
    }
}

pub fn growth(before: Bundle, after: Bundle, component: Int) -> Int {
  after.weight(component) - before.weight(component)
}

// One line for each cause, with the largest growth first.
pub fn explain(before: Bundle, after: Bundle) -> List<Line> {
  require before.count() == after.count()
  claim result.sum(line => line.bytes) == after.size - before.size
  claim every line in result { is_true_line(before, after, line) }
  claim result.all_distinct(line => line.cause)
  claim has_each_change_once(before, after, result)

  var lines = Map<Cause, Line>()
  all_causes = causes(before, after)
  for component, found in all_causes {
    invariant every key, line in lines {
      every c in line.components { c < component and all_causes[c] == key }
    }

    invariant every c in 0..component {
      if all_causes[c] is some(key) { lines.has(key) and lines[key].components.has(c) }
    }

    invariant lines.values().sum(line => line.bytes)
      == range_list(0, component).sum(c => growth(before, after, c))
    invariant every key, line in lines { line.cause == key and is_true_line(before, after, line) }

    cause = found else continue
    edit line = lines.get_or_insert(cause, Line { cause, components: [], bytes: 0 })
    line.components.push(component)
    line.bytes += growth(before, after, component)
  }

  largest_first = lines.values().sorted_by(line => -line.bytes)
  prove every _, line in lines { largest_first.has(line) }
  prove every line in largest_first {
    every c in line.components { c < all_causes.size and all_causes[c] == line.cause }
  }

  prove every c in 0..after.count() {
    if all_causes[c] is some(key) {
      largest_first.has(lines[key]) and lines[key].components.has(c)
    }
  }

  largest_first
}

// Each component's cause, which is none if the component hasn't changed.
fn causes(before: Bundle, after: Bundle) -> List<Cause?> {
  require before.count() == after.count()
  claim result.size == after.count()
  claim every c, found in result {
    if found is some(cause) {
      is_true_cause(before, after, c, cause)
    } else {
      not has_changed(before, after, c)
    }
  }

  (arrivals, departures) = (holds(after, before), holds(before, after))
  List<Cause?>.filled_by(after.count(), c => match (before.is_shipped[c], after.is_shipped[c]) {
    (false, true) => :added(arrivals[c])
    (true, false) => :removed(departures[c])
    (true, true) if before.bytes[c] != after.bytes[c] => :resized(c)
    else => none
  })
}

// The hold on each component that `bundle` ships and `other` doesn't.
fn holds(bundle: Bundle, other: Bundle) -> List<Hold> {
  require bundle.count() == other.count()
  claim result.size == bundle.count()
  claim every c, hold in result {
    if bundle.ships(c) and not other.ships(c) { is_true_hold(bundle, other, c, hold) }
  }

  var found = List<Hold>.filled(bundle.count(), :shared([]))
  backbone = bundle.backbone()
  for done, door in bundle.wiring.references {
    // Each hold is right as far as the references that have been tried.
    invariant every c, hold in found { is_hold_so_far(bundle, other, c, hold, done) }

    leads_out =
      bundle.is_shipped[door.from] and other.is_shipped[door.from] and not other.is_shipped[door.to]
    if not leads_out { continue }

    stays = if backbone.has(door) { bundle.wiring.reached(cut: door) } else { bundle.is_shipped }
    pulled_in = behind(door, bundle, other)
    for at, component in pulled_in {
      invariant every c, hold in found { is_hold_so_far(bundle, other, c, hold, done) }
      invariant every c in pulled_in[..at] { is_hold_so_far(bundle, other, c, found[c], done + 1) }

      if not stays[component] {
        found[component] = :alone(door)
      } else if edit found[component] is :shared(doors) {
        doors.push(door)
      }
    }
  }

  prove every c, hold in found {
    if bundle.ships(c) and not other.ships(c) { is_true_hold(bundle, other, c, hold) }
  } by {
    hold_is_complete(bundle, other, c, hold)
  }

  found
}

// What a door leads to in `bundle`, stopping at whatever `other` has too.
pub fn behind(door: Reference, bundle: Bundle, other: Bundle) -> List<Size> {
  claim every c in result { is_behind(door, bundle, other, c) }
  claim every c in 0..bundle.count() {
    if is_behind(door, bundle, other, c) { result.has(c) }
  }

  var found = Set<Size>.of([door.to]), at = 0
  proof door_leads_behind(door, bundle, other)
  while at < found.size {
    invariant found.has(door.to)
    invariant every c in found { is_behind(door, bundle, other, c) }
    invariant every r in bundle.wiring.references {
      if found.keys()[..at].has(r.from) and not other.ships(r.to) { found.has(r.to) }
    }

    from = copy found.key_at(at)
    spec before = found.keys()
    for done, target in bundle.wiring.targets_of(from) {
      invariant found.size >= before.size and found.keys()[..before.size] == before
      invariant every c in found { is_behind(door, bundle, other, c) }
      invariant every c in bundle.wiring.targets_of(from)[..done] { other.ships(c) or found.has(c) }

      if not other.is_shipped[target] {
        proof further_behind(door, bundle, other, from, target)
        found.add(target)
      }
    }

    at += 1
  }

  proof all_behind_is_found(door, bundle, other, found.keys())
  found.into_list()
}
