// Looks for a few more reversals that would bring the app within its limit. It's a quick search
// that starts with the largest lines, so there may be a shorter answer than the one it finds.
import ./changes { Change }
import ./plan { Plan }
import ./projection { project }
import ./report { bundler }
import ./review { Review }
import ./small { Small }
import ./trial { Trial }

pub fn suggest(review: Review, plan: Plan, limit: Int, small: Small = Small()) -> List<Change>? {
  claim if result is some(found) {
    project(review.both, with_all(plan.reversed, found)).size <= limit
  }

  claim if result is some(found) {
    every change in found { not plan.decisions.has(change) }
  }

  claim if result is some(found) {
    every change in found { not is_bundlers(change, review) }
  }

  claim if result is some(found) {
    every change in found { not small.has(change) }
  }

  // It drops nothing that the previous build had.
  claim if result is some(found) {
    after = project(review.both, with_all(plan.reversed, found))
    every c in 0..after.count() {
      if review.both.previous.ships(c) and plan.projected.ships(c) { after.ships(c) }
    }
  }

  // An accepted reference that's in the app is still there afterward.
  claim if result is some(found) {
    after = project(review.both, with_all(plan.reversed, found))
    every change, decision in plan.decisions {
      if decision == :accepted and change is :added(it) and plan.projected.ships(it.from) {
        after.ships(it.from) and not with_all(plan.reversed, found).has(change)
      }
    }
  }

  staying = must_stay(review, plan)
  var trial = Trial(plan.projected)
  enough = try largest_first(edit trial, review, plan, small, staying, limit)
  found = without_needless(edit trial, review, limit, enough)

  projected = project(review.both, with_all(plan.reversed, found))
  is_open = found.all(change => is_open_to_it(change, review, plan, small))
  is_safe = staying.all(c => projected.is_shipped[c])
  if is_open and is_safe and projected.size <= limit { found } else { none }
}

// Accepted growth counts too, since its acceptance can't be taken back until it has a row.
pub fn passes_over_small_growth(review: Review, small: Small) -> Bool {
  review.lines.any(line => {
    group = changes.behind(line.cause)
    line.bytes > 0 and group.any(change => small.has(change) and not is_bundlers(change, review))
  })
}

fn is_open_to_it(change: Change, review: Review, plan: Plan, small: Small) -> Bool {
  not plan.decisions.has(change) and not small.has(change) and not is_bundlers(change, review)
}

// No team can trim what the bundler adds.
fn is_bundlers(change: Change, review: Review) -> Bool {
  subject = match change {
    :added(it) | :removed(it) => it.to
    :resized(component) => component
  }

  review.both.name(subject) == bundler
}

// A new reference may now be the only way to an old feature, which isn't the page's to drop. And a
// new component would take its reference with it, even though that has been accepted.
fn must_stay(review: Review, plan: Plan) -> List<Size> {
  claim every c: Size {
    if review.both.previous.ships(c) and plan.projected.ships(c) { result.has(c) }
  }

  claim every change, decision in plan.decisions {
    if decision == :accepted and change is :added(it) and plan.projected.ships(it.from) {
      result.has(it.from)
    }
  }

  var found = List<Size>()
  for c in 0..plan.projected.count() {
    if review.both.previous.is_shipped[c] and plan.projected.is_shipped[c] { found.push(c) }
  }

  for change, decision in plan.decisions {
    if decision == :accepted and change is :added(it) and plan.projected.is_shipped[it.from] {
      found.push(it.from)
    }
  }

  found
}

// Reverses lines of growth until the app fits, and passes over those that would drop too much.
fn largest_first(
  edit trial: Trial,
  review: Review,
  plan: Plan,
  small: Small,
  staying: [Size],
  limit: Int,
) -> List<Change>? {
  if plan.projected.size <= limit { return [] }

  var found = Set<Change>()
  for group in candidates(review, plan, small) {
    more = group.filter(change => not found.has(change))
    for change in more { trial.reverse(change, review.both) }
    outcome = trial.outcome()
    if staying.all(c => outcome.is_shipped[c]) {
      for change in more { found.add(change) }
      if outcome.size <= limit { return found.into_list() }
    } else {
      for change in more { trial.take_back(change, review.both) }
    }
  }

  none
}

// For each line that grew the app, the reversals that it still takes, unless one is accepted or
// small.
fn candidates(review: Review, plan: Plan, small: Small) -> List<List<Change>> {
  var found = List<List<Change>>()
  for line in review.lines {
    left = changes.behind(line.cause).filter(change => not plan.reversed.has(change))
    is_open = not left.is_empty() and left.all(change => is_open_to_it(change, review, plan, small))
    if line.bytes > 0 and is_open { found.push(left) }
  }

  found
}

// A later, larger saving can make an earlier one unnecessary.
fn without_needless(
  edit trial: Trial,
  review: Review,
  limit: Int,
  found: [Change],
) -> List<Change> {
  var needed = List<Change>()
  for change in reverse found {
    trial.take_back(change, review.both)
    if trial.outcome().size > limit {
      trial.reverse(change, review.both)
      needed.push(change)
    }
  }

  needed.reversed()
}

fn with_all(reversed: Set<Change>, more: [Change]) -> Set<Change> {
  claim every change: Change {
    result.has(change) == (reversed.has(change) or more.has(change))
  }

  reversed.union(Set.of(more))
}
