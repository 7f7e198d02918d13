part of trimming

// Whether these are the reversals that would give a line of this cause.
spec fn undoes(listed: [Change], cause: Cause) -> Bool {
  match cause {
    :added(:alone(door)) => listed == [Change.removed(door)]
    :removed(:alone(door)) => listed == [Change.added(door)]
    :added(:shared(doors)) => listed.size == doors.size
      and every i, door in doors { listed[i] == :removed(door) }
    :removed(:shared(doors)) => listed.size == doors.size
      and every i, door in doors { listed[i] == :added(door) }
    :resized(component) => listed == [Change.resized(component)]
  }
}

spec fn is_trim_for(trim: Trim, line: Line) -> Bool {
  undoes(trim.changes, line.cause) and trim.saving == -line.bytes and match line.cause {
    :added(_) => trim.leaving.is_empty() and trim.returning == line.components
    :removed(_) => trim.leaving == line.components and trim.returning.is_empty()
    :resized(_) => trim.leaving.is_empty() and trim.returning.is_empty()
  }
}

proof fn line_makes_true_trim(
  line: Line,
  trim: Trim,
  latest: Bundle,
  projected: Bundle,
  reversed: Set<Change>,
) {
  require differs_only_by(latest, projected, reversed)
  require is_true_line(latest, projected, line) and is_trim_for(trim, line)
  claim is_asked_for(trim, reversed)
  claim moves_truly(trim, latest, projected)
  claim saves_truly(trim, latest, projected)
  claim names_its_doors(trim, latest, projected)

  latest.ships_what_it_refers_to()
  projected.ships_what_it_refers_to()
  prove ledger.is_true_cause(latest, projected, line.components[0], line.cause)
  line_names_its_doors(line, trim, latest, projected)
}

// This has a lemma of its own, with a step for each side, to keep its proof quick.
proof fn line_names_its_doors(line: Line, trim: Trim, latest: Bundle, projected: Bundle) {
  require every c in line.components { ledger.is_true_cause(latest, projected, c, line.cause) }
  require is_trim_for(trim, line)
  claim names_its_doors(trim, latest, projected)

  // The cuts are the doors to what leaves.
  if line.cause is :removed(:shared(doors)) {
    prove every door in doors { trim.changes.has(:added(door)) }
    prove every change in trim.changes { change is :added(door) and doors.has(door) }
  }

  // The restored references are the doors to what returns.
  if line.cause is :added(:shared(doors)) {
    prove every change in trim.changes { change is :removed(door) and doors.has(door) }
  }
}

proof fn changes_tell_cause(listed: [Change], a: Line, b: Line, latest: Bundle, projected: Bundle) {
  require is_true_line(latest, projected, a) and is_true_line(latest, projected, b)
  claim if undoes(listed, a.cause) and undoes(listed, b.cause) { a.cause == b.cause }

  prove ledger.is_true_cause(latest, projected, a.components[0], a.cause)
  prove ledger.is_true_cause(latest, projected, b.components[0], b.cause)
}

proof fn distinct_after_filter(all: [Trim]) {
  claim if all.all_distinct(trim => trim.changes) {
    all.filter(trim => trim.changes.size == 1).all_distinct(trim => trim.changes)
  }

  if all.size > 0 { distinct_after_filter(all[..all.size - 1]) }
}

proof fn each_move_is_counted_once(
  found: [Trim],
  lines: [Line],
  latest: Bundle,
  projected: Bundle,
) {
  require found.size == lines.size and latest.count() == projected.count()
  require every i, trim in found { is_trim_for(trim, lines[lines.size - 1 - i]) }
  require every line in lines { is_true_line(latest, projected, line) }
  require lines.all_distinct(line => line.cause)
  require ledger.has_each_change_once(latest, projected, lines)
  claim counts_each_move_once(found, latest, projected)

  prove every i, line in lines { is_trim_for(found[lines.size - 1 - i], line) }
}

pub proof fn order_does_not_matter(a: [Trim], b: [Trim], latest: Bundle, projected: Bundle) {
  require (every trim in a { b.has(trim) }) and every trim in b { a.has(trim) }
  require counts_each_move_once(a, latest, projected)
  claim counts_each_move_once(b, latest, projected)
}
