// How many bytes the developer takes on by accepting a change, or passes over by ignoring it.
import ./bundle { Bundle }
import ./changes { Change }
import ./ledger { Line }
import ./reach { Reference }
import ./review { Review }

// A change weighs its charge, plus all of the baggage that it shares. A new component's own
// reference is never charged, so it weighs what it alone keeps in the latest build.
pub spec fn weight_of(change: Change, review: Review) -> Int {
  latest = review.both.latest
  if change is :added(reference) and change.is_inner(review.both) {
    latest.kept_only_by(reference).sum(c => latest.weight(c))
  } else {
    borne_by(change, review.lines)
  }
}

// The bytes that a reference alone keeps, in the build that has it.
pub spec fn kept_alone(change: Change, review: Review) -> Int {
  (previous, latest) = (review.both.previous, review.both.latest)
  match change {
    :added(it) => latest.kept_only_by(it).sum(c => latest.weight(c))
    :removed(it) => previous.kept_only_by(it).sum(c => previous.weight(c))
    :resized(_) => 0
  }
}

spec fn borne_by(change: Change, lines: [Line]) -> Int {
  lines.sum(line => if changes.behind(line.cause).has(change) { line.bytes } else { 0 })
}

// Thousands of changes can be accepted at once, so they share one pass over the lines.
pub fn weigh(listed: [Change], review: Review) -> List<Int> {
  claim result.size == listed.size
  claim every at, change in listed { result[at] == weight_of(change, review) }

  if listed.is_empty() { return [] }
  var borne = Map<Change, Int>()
  for at, line in review.lines {
    invariant every it: Change { (borne.get(it) else 0) == borne_by(it, review.lines[..at]) }

    bearers = Set.of(changes.behind(line.cause))
    spec before = borne
    for change in bearers {
      invariant every it: Change {
        share = if bearers.has(it) and not _rest.has(it) { line.bytes } else { 0 }
        (borne.get(it) else 0) == (before.get(it) else 0) + share
      }

      borne.get_or_insert(change, 0) += line.bytes
    }
  }

  latest = review.both.latest
  backbone = latest.backbone()
  listed.map(change => if change is :added(reference) and change.is_inner(review.both) {
    bytes_kept(reference, latest, backbone)
  } else {
    borne.get(change) else 0
  })
}

fn bytes_kept(reference: Reference, bundle: Bundle, backbone: Set<Reference>) -> Int {
  if backbone.has(reference) { bundle.kept_only_by(reference).sum(c => bundle.weight(c)) } else { 0 }
}

// A change's stake is its weight, up or down, or what it alone keeps if that's more.
pub fn stakes_in(review: Review) -> Map<Change, Int> {
  claim every change in review.changes { result.has(change) }
  claim every change, stake in result {
    stake == max(weight_of(change, review).abs(), kept_alone(change, review))
  }

  (previous, latest) = (review.both.previous, review.both.latest)
  (previous_backbone, latest_backbone) = (previous.backbone(), latest.backbone())
  var found = Map<Change, Int>()
  for at, weight in weigh(review.changes, review) {
    change = review.changes[at]
    kept = match change {
      :added(_) if change.is_inner(review.both) => weight
      :added(it) => bytes_kept(it, latest, latest_backbone)
      :removed(it) => bytes_kept(it, previous, previous_backbone)
      :resized(_) => 0
    }

    found[change] = max(weight.abs(), kept)
  }

  found
}
