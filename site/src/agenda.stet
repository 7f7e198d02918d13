// What's put before the developer, and what's left out for being small.
import ./changes { Change }
import ./ledger { Line }
import ./plan { Plan }
import ./review { Review }
import ./small { Small }

// Stands in for the rows that a table leaves out, so that the table still adds up.
pub data Ignored { count: Int, bytes: Int }

pub data Agenda {
  changes: List<Change>,
  undecided: List<Change>,
  baggage: List<Line>,
  ignored_changes: Ignored,
  ignored_baggage: Ignored,
}

pub fn Agenda.new(review: Review, plan: Plan, small: Small) -> Agenda {
  listed = review.changes.filter(change => is_listed(change, review, plan))
  changes = listed.filter(change => not small.has(change)).sorted_by(it => -review.charge(it))
  small_changes = listed.filter(change => small.has(change))
  shared = review.shared_lines()
  small_lines = shared.filter(line => small.has_line(line))
  Agenda {
    undecided: changes.filter(change => not plan.decisions.has(change)),
    changes,
    baggage: shared.filter(line => not small.has_line(line)),
    ignored_changes: Ignored {
      count: small_changes.size,
      bytes: small_changes.sum(change => review.charge(change)),
    },
    ignored_baggage: Ignored {
      count: small_lines.size,
      bytes: small_lines.sum(line => line.bytes),
    },
  }
}

// An inner change only joins the others once it's been decided.
fn is_listed(change: Change, review: Review, plan: Plan) -> Bool {
  not change.is_inner(review.both) or plan.decisions.has(change)
}
