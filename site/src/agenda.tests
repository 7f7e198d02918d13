import ./builders { plan_of, small_under }
import ./sketch { Sketch }
import ./slow_models { is_plainly_small, size_near }

test "the two tables, with what they say they ignore, add up to the difference" (
  sketch: Sketch,
  picks: u64,
  pick: u16,
) {
  review = sketch.review()
  plan = plan_of(review, picks)
  agenda = Agenda(review, plan, small_under(each(0, size_near(review, pick)), review, plan))
  charged = agenda.changes.sum(change => review.charge(change)) + agenda.ignored_changes.bytes
  shared = agenda.baggage.sum(line => line.bytes) + agenda.ignored_baggage.bytes
  expect charged + shared == sketch.size(:latest) - sketch.size(:previous)
}

test "a size takes out just the small rows, and leaves the rest in their order" (
  sketch: Sketch,
  picks: u64,
  pick: u16,
) {
  review = sketch.review()
  (plan, size) = (plan_of(review, picks), size_near(review, pick))
  (whole, left) =
    (Agenda(review, plan, Small()), Agenda(review, plan, small_under(size, review, plan)))
  expect left.changes == whole.changes.filter(it => not is_plainly_small(it, review, plan, size))
  expect left.undecided == left.changes.filter(it => plan.decisions.get(it) is none)
  expect left.baggage == whole.baggage.filter(line => line.bytes >= size or line.bytes <= -size)
  expect left.ignored_changes.count == whole.changes.size - left.changes.size
  expect left.ignored_baggage.count == whole.baggage.size - left.baggage.size
  expect whole.ignored_changes.count == 0 and whole.ignored_baggage.count == 0
}
