// The changes that a developer can accept or reverse.
import ./comparison { Comparison }
import ./keys { Key, word_for }
import ./ledger { Cause }
import ./reach { Reference, root }

pub type Change = added(Reference) | removed(Reference) | resized(Size)

// A component that has gone took its references with it, and would bring them back. So those
// aren't changes of their own.
pub spec fn is_change(both: Comparison, change: Change) -> Bool {
  (previous, latest) = (both.previous, both.latest)
  match change {
    :added(it) => latest.wiring.references.has(it) and not previous.wiring.references.has(it)
    :removed(it) => previous.wiring.references.has(it)
      and not latest.wiring.references.has(it)
      and previous.ships(it.from)
      and latest.ships(it.from)
    :resized(c) => previous.ships(c) and latest.ships(c) and previous.bytes[c] != latest.bytes[c]
  }
}

pub fn between(both: Comparison) -> List<Change> {
  claim every change in result { is_change(both, change) }
  claim every change: Change {
    if is_change(both, change) { result.has(change) }
  }

  (previous, latest) = (both.previous.wiring.references, both.latest.wiring.references)
  (was_there, is_there) = (Set.of(previous), Set.of(latest))

  var found = List<Change>()
  for at, reference in latest {
    invariant lists_all(found, latest[..at], [], 0, both)

    if not was_there.has(reference) { found.push(:added(reference)) }
  }

  for at, reference in previous {
    invariant lists_all(found, latest, previous[..at], 0, both)

    if not is_there.has(reference) and both.is_in_both(reference.from) {
      found.push(:removed(reference))
    }
  }

  for c in 0..both.labels.size {
    invariant lists_all(found, latest, previous, c, both)

    if both.is_in_both(c) and both.previous.bytes[c] != both.latest.bytes[c] {
      found.push(:resized(c))
    }
  }

  found
}

// Whether a list has the changes to these references, and to the sizes of the first components.
spec fn lists_all(
  found: [Change],
  latest: [Reference],
  previous: [Reference],
  count: Int,
  both: Comparison,
) -> Bool {
  (every it in latest {
    if is_change(both, :added(it)) { found.has(:added(it)) }
  })
    and (every it in previous {
      if is_change(both, :removed(it)) { found.has(:removed(it)) }
    })
    and every c: Size {
      if c < count and is_change(both, :resized(c)) { found.has(:resized(c)) }
    }
}

// The references made by the new components behind a new reference. The likeliest savings come
// first, which are the references to large new components.
pub fn inside(reference: Reference, both: Comparison) -> List<Change> {
  if both.previous.is_shipped[reference.to] { return [] }
  new = Set.of(ledger.behind(reference, both.latest, both.previous))
  var inner = both.latest.wiring.references.filter(it => new.has(it.from) and it != reference)
  inner.sort_by(it => (not new.has(it.to), -both.latest.weight(it.to)))
  inner.map(it => Change.added(it))
}

// The changes that a line of the ledger is charged to. Only shared baggage has several.
pub fn behind(cause: Cause) -> List<Change> {
  match cause {
    :added(hold) => hold.references().map(reference => Change.added(reference))
    :removed(hold) => hold.references().map(reference => Change.removed(reference))
    :resized(component) => [:resized(component)]
  }
}

// The cause of whatever is charged to this change and to no other.
pub fn Change.as_sole_cause(self) -> Cause {
  match self {
    :added(reference) => :added(:alone(reference))
    :removed(reference) => :removed(:alone(reference))
    :resized(component) => :resized(component)
  }
}

pub fn Change.opposite(self) -> Change {
  match self {
    :added(reference) => :removed(reference)
    :removed(reference) => :added(reference)
    :resized(component) => :resized(component)
  }
}

pub fn Change.renumbered(self, numbers: [Size?]) -> Change? {
  match self {
    :added(it) => :added(Reference { from: try numbers[it.from], to: try numbers[it.to] })
    :removed(it) => :removed(Reference { from: try numbers[it.from], to: try numbers[it.to] })
    :resized(component) => :resized(try numbers[component])
  }
}

// A reference from a new component is charged nothing, since that component's door answers for it.
// It can still be cut, to keep a feature and lose its heaviest part.
pub fn Change.is_inner(self, both: Comparison) -> Bool {
  self is :added(reference) and not both.previous.is_shipped[reference.from]
}

// A reference belongs to the team whose component makes it. The build has no team of its own.
pub spec fn Change.belongs_to(self, team: Str, both: Comparison) -> Bool {
  owner = match self {
    :added(it) | :removed(it) => if it.from == root { it.to } else { it.from }
    :resized(component) => component
  }

  owner < both.labels.size and team == (both.labels[owner].team else "No team")
}

pub fn Change.team(self, both: Comparison) -> Text {
  claim @belongs_to(result, both)

  match self {
    :added(reference) | :removed(reference) =>
      both.team(if reference.from == root { reference.to } else { reference.from })
    :resized(component) => both.team(component)
  }
}

pub fn Change.title(self, both: Comparison) -> Text {
  match self {
    :added(reference) | :removed(reference) => both.describe(reference)
    :resized(component) => both.name(component)
  }
}

pub fn Change.key_parts(self, both: Comparison) -> Key {
  match self {
    :added(it) => :added(word_for(it.from, both), word_for(it.to, both))
    :removed(it) => :removed(word_for(it.from, both), word_for(it.to, both))
    :resized(component) => :resized(word_for(component, both))
  }
}

// What the change's decision is kept under.
pub fn Change.key(self, both: Comparison) -> Text { @key_parts(both).text() }
