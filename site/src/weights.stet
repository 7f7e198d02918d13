// How many bytes the developer takes on by accepting a change, or passes over by ignoring it.
import ./changes { Change }
import ./keepers { Keepers }
import ./ledger { Line }
import ./review { Review }

// A change weighs its charge, plus all of the baggage that it shares. A new component's own
// reference is never charged, so it weighs what it alone keeps in the latest build.
pub spec fn weight_of(change: Change, review: Review) -> Int {
  if change.is_inner(review.both) {
    kept_alone(change, review)
  } else {
    borne_by(change, review.lines)
  }
}

// The bytes that a change's reference alone keeps, in the build that has it.
pub spec fn kept_alone(change: Change, review: Review) -> Int {
  match change {
    :added(it) => keepers.bytes_kept_alone(review.both.latest, it)
    :removed(it) => keepers.bytes_kept_alone(review.both.previous, it)
    :resized(_) => 0
  }
}

spec fn borne_by(change: Change, lines: [Line]) -> Int {
  lines.sum(line => if changes.behind(line.cause).has(change) { line.bytes } else { 0 })
}

pub fn weigh(listed: [Change], review: Review) -> List<Int> {
  claim result.size == listed.size
  claim every at, change in listed { result[at] == weight_of(change, review) }

  if listed.is_empty() { return [] }
  (borne, latest) = (borne_by_each(review.lines), Keepers(review.both.latest))
  listed.map(change => if change is :added(reference) and change.is_inner(review.both) {
    latest.bytes_kept_alone(reference)
  } else {
    borne.get(change) else 0
  })
}

// A change's stake is its weight, up or down, or what it alone keeps if that's more.
pub fn stakes_in(review: Review) -> Map<Change, Int> {
  claim every change in review.changes { result.has(change) }
  claim every change, stake in result {
    review.changes.has(change)
      and stake == max(weight_of(change, review).abs(), kept_alone(change, review))
  }

  borne = borne_by_each(review.lines)
  (previous, latest) = (Keepers(review.both.previous), Keepers(review.both.latest))
  var stakes = Map<Change, Int>()
  for change in review.changes {
    kept = match change {
      :added(it) => latest.bytes_kept_alone(it)
      :removed(it) => previous.bytes_kept_alone(it)
      :resized(_) => 0
    }

    weight = if change.is_inner(review.both) { kept } else { borne.get(change) else 0 }
    stakes[change] = max(weight.abs(), kept)
  }

  stakes
}

// Thousands of changes can be weighed at once, so they share one pass over the lines.
fn borne_by_each(lines: [Line]) -> Map<Change, Int> {
  claim every it: Change { (result.get(it) else 0) == borne_by(it, lines) }

  var borne = Map<Change, Int>()
  for at, line in lines {
    invariant every it: Change { (borne.get(it) else 0) == borne_by(it, lines[..at]) }

    bearers = Set.of(changes.behind(line.cause))
    spec before = borne
    for change in bearers {
      invariant every it: Change {
        share = if bearers.has(it) and not _rest.has(it) { line.bytes } else { 0 }
        (borne.get(it) else 0) == (before.get(it) else 0) + share
      }

      borne.get_or_insert(change, 0) += line.bytes
    }
  }

  borne
}
