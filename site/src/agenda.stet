// What's put before the developer, and what's left out for being small.
import ./changes { Change }
import ./ledger { Line }
import ./plan { Plan }
import ./review { Review }
import ./sizes { Bytes }
import ./small { Small }
import ./weights { kept_alone, stakes_in, weight_of }

// Stands in for the rows that a table leaves out, so that the table still adds up.
pub data Ignored { count: Int = 0, bytes: Int = 0 }

pub data Agenda {
  changes: List<Change>,
  undecided: List<Change>,
  baggage: List<Line>,
  ignored_changes: Ignored,
  ignored_baggage: Ignored,
}

pub fn Agenda.new(review: Review, plan: Plan, small: Small) -> Agenda {
  claim every change: Change {
    result.changes.has(change)
      == (review.changes.has(change) and is_listed(change, review, plan) and not small.has(change))
  }

  claim every change: Change {
    result.undecided.has(change) == (result.changes.has(change) and not plan.decisions.has(change))
  }

  spec shared = review.shared_lines()
  claim result.baggage
    == shared.filter(line => line.bytes >= small.size or line.bytes <= -small.size)

  // No byte goes missing from either table.
  claim result.baggage.sum(line => line.bytes) + result.ignored_baggage.bytes
    == shared.sum(line => line.bytes)
  claim result.changes.sum(it => review.charge(it)) + result.ignored_changes.bytes
    == review.changes.sum(it => if is_listed(it, review, plan) { review.charge(it) } else { 0 })

  (left, ignored_changes) = sift_changes(review, plan, small)
  (baggage, ignored_baggage) = sift_lines(review.shared_lines(), small)
  changes = left.sorted_by(change => -review.charge(change))
  undecided = changes.filter(change => not plan.decisions.has(change))
  Agenda { changes, undecided, baggage, ignored_changes, ignored_baggage }
}

// An inner change only joins the others once it's been decided.
fn is_listed(change: Change, review: Review, plan: Plan) -> Bool {
  not change.is_inner(review.both) or plan.decisions.has(change)
}

fn sift_changes(review: Review, plan: Plan, small: Small) -> (List<Change>, Ignored) {
  claim every change: Change {
    result.0.has(change)
      == (review.changes.has(change) and is_listed(change, review, plan) and not small.has(change))
  }

  claim result.0.sum(it => review.charge(it)) + result.1.bytes
    == review.changes.sum(it => if is_listed(it, review, plan) { review.charge(it) } else { 0 })

  var left = List<Change>(), ignored = Ignored {}
  for change in review.changes {
    if not is_listed(change, review, plan) { continue }
    if small.has(change) { ignored.add(review.charge(change)) } else { left.push(change) }
  }

  (left, ignored)
}

fn sift_lines(lines: [Line], small: Small) -> (List<Line>, Ignored) {
  claim result.0 == lines.filter(line => line.bytes >= small.size or line.bytes <= -small.size)
  claim result.0.sum(line => line.bytes) + result.1.bytes == lines.sum(line => line.bytes)

  var left = List<Line>(), ignored = Ignored {}
  for line in lines {
    if small.has_line(line) { ignored.add(line.bytes) } else { left.push(line) }
  }

  (left, ignored)
}

fn Ignored.add(edit self, bytes: Int) {
  @count += 1
  @bytes += bytes
}

// No size hides work that a team has been asked for, a change that weighs as much as that size, or
// a reference that alone keeps as much.
pub proof fn nothing_that_matters_is_hidden(review: Review, plan: Plan, size: Bytes) {
  claim if stakes_in(review) returns stakes
      and Small.under(size, stakes, plan.reversed) returns small
      and Agenda(review, plan, small) returns agenda {
    every change in review.changes {
      weight = weight_of(change, review)
      is_offered = not change.is_inner(review.both) or plan.decisions.has(change)
      is_heavy = weight >= size or weight <= -size or kept_alone(change, review) >= size
      if plan.reversed.has(change) or (is_offered and is_heavy) { agenda.changes.has(change) }
    }
  }
}
