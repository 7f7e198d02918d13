// Looks for a few more reversals that would bring the app within its limit. It's a quick search
// that starts with the largest lines, so there may be a shorter answer than the one it finds.
import ./bundle { Bundle }
import ./changes { Change }
import ./plan { Plan }
import ./projection { project }
import ./review { Review }

// Each try costs a search of the whole app, and nobody would follow a longer plan.
const most_tries = 40

pub fn suggest(review: Review, plan: Plan, limit: Int) -> List<Change>? {
  claim if result is some(found) {
    project(review.both, with_all(plan.reversed, found)).size <= limit
  }

  claim if result is some(found) {
    every change in found { not plan.decisions.has(change) }
  }

  // It drops nothing that the previous build had.
  claim if result is some(found) {
    after = project(review.both, with_all(plan.reversed, found))
    every c in 0..after.count() {
      if review.both.previous.ships(c) and plan.projected.ships(c) { after.ships(c) }
    }
  }

  // An accepted reference that's in the app is still there afterward.
  claim if result is some(found) {
    after = project(review.both, with_all(plan.reversed, found))
    every change, decision in plan.decisions {
      if decision == :accepted and change is :added(it) and plan.projected.ships(it.from) {
        after.ships(it.from) and not with_all(plan.reversed, found).has(change)
      }
    }
  }

  found = without_needless(review, plan, limit, largest_first(review, plan, limit))
  projected = project(review.both, with_all(plan.reversed, found))
  is_open = found.all(change => not plan.decisions.has(change))
  is_safe = not drops_too_much(review, plan, projected)
  if is_open and is_safe and projected.size <= limit { found } else { none }
}

fn largest_first(review: Review, plan: Plan, limit: Int) -> List<Change> {
  var found = List<Change>()
  for group in candidates(review, plan).first_items(most_tries) {
    with_group = found + group.filter(change => not found.has(change))
    projected = project(review.both, with_all(plan.reversed, with_group))
    if drops_too_much(review, plan, projected) { continue }

    found = with_group
    if projected.size <= limit { break }
  }

  found
}

fn drops_too_much(review: Review, plan: Plan, projected: Bundle) -> Bool {
  drops_something_old(review, plan, projected) or drops_something_accepted(plan, projected)
}

// A new component's reference would leave with it, even though it has been accepted.
fn drops_something_accepted(plan: Plan, projected: Bundle) -> Bool {
  plan.decisions.any(
    (change, decision) => decision == :accepted
      and change is :added(it)
      and plan.projected.is_shipped[it.from]
      and not projected.is_shipped[it.from]
  )
}

// A new reference may now be the only way to an old feature, which isn't the page's to drop.
fn drops_something_old(review: Review, plan: Plan, projected: Bundle) -> Bool {
  any c in 0..projected.count() {
    review.both.previous.is_shipped[c]
      and plan.projected.is_shipped[c]
      and not projected.is_shipped[c]
  }
}

// For each line that grew the app, the reversals that it still takes, unless one has been accepted.
fn candidates(review: Review, plan: Plan) -> List<List<Change>> {
  var found = List<List<Change>>()
  for line in review.lines {
    left = changes.behind(line.cause).filter(change => not plan.reversed.has(change))
    is_open = not left.is_empty() and left.all(change => not plan.decisions.has(change))
    if line.bytes > 0 and is_open { found.push(left) }
  }

  found
}

// A later, larger saving can make an earlier one unnecessary.
fn without_needless(review: Review, plan: Plan, limit: Int, found: [Change]) -> List<Change> {
  var needed = found.list()
  for change in reverse found {
    fewer = needed.filter(other => other != change)
    if fits(review, plan, limit, fewer) { needed = fewer }
  }

  needed
}

fn fits(review: Review, plan: Plan, limit: Int, more: [Change]) -> Bool {
  project(review.both, with_all(plan.reversed, more)).size <= limit
}

fn with_all(reversed: Set<Change>, more: [Change]) -> Set<Change> {
  claim every change: Change {
    result.has(change) == (reversed.has(change) or more.has(change))
  }

  reversed.union(Set.of(more))
}
