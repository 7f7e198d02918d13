// All that follows from the two builds alone, before the developer has decided anything.
import ./build { Build }
import ./changes { Change }
import ./comparison { Comparison }
import ./ledger { Cause, Line }
import ./renames { Corrections, Pairing }

// The kinds of line that the difference between the builds is summed up by.
pub table Heading | label: Str {
  added           | "New references"
  shared          | "Shared baggage"
  grown           | "Grew in place"
  shrunk          | "Shrank in place"
  removed         | "Left the app"
}

pub fn heading_of_line(line: Line) -> Heading {
  // Bytes that arrived are never shown as having left, and only what's new and shared is baggage.
  claim (result == :added) == (line.cause is :added(:alone(_)))
  claim (result == :shared) == (line.cause is :added(:shared(_)))
  claim (result == :removed) == (line.cause is :removed(_))
  claim (result == :grown) == (line.cause is :resized(_) and line.bytes > 0)

  match line.cause {
    :added(:alone(_)) => :added
    :added(:shared(_)) => :shared
    :resized(_) => if line.bytes > 0 { :grown } else { :shrunk }
    :removed(_) => :removed
  }
}

pub fn heading_of_change(change: Change, both: Comparison) -> Heading {
  match change {
    :added(_) => :added
    :removed(_) => :removed
    :resized(c) => if both.latest.bytes[c] > both.previous.bytes[c] { :grown } else { :shrunk }
  }
}

pub fn subtotal(lines: [Line], heading: Heading) -> Int {
  lines.sum(line => if heading_of_line(line) == heading { line.bytes } else { 0 })
}

pub type Review {
  pub readonly previous: Build,
  pub readonly latest: Build,
  pub readonly pairing: Pairing,
  pub readonly both: Comparison,
  pub readonly changes: List<Change>,
  pub readonly lines: List<Line>,
  line_by_cause: Map<Cause, Size>,
  line_by_component: Map<Size, Size>,
}
  claim @lines.sum(line => line.bytes) == @latest.size() - @previous.size()
  claim every line in @lines { ledger.is_true_line(@both.previous, @both.latest, line) }
  claim every change: Change { @changes.has(change) == changes.is_change(@both, change) }
  claim every at, line in @lines { @line_by_cause.get(line.cause) == at }
  claim every cause, at in @line_by_cause { at < @lines.size and @lines[at].cause == cause }

pub fn Review.new(take previous: Build, take latest: Build, corrections: Corrections) -> Review {
  claim result.lines.sum(line => line.bytes) == (old latest).size() - (old previous).size()
  claim result.both.is_of(old previous, old latest, result.pairing)
  claim result.both.keeps_entry_points(old previous)

  pairing = renames.pair_up(previous, latest, corrections)
  both = Comparison(previous, latest, pairing)
  lines = ledger.explain(both.previous, both.latest)

  var line_by_cause = Map<Cause, Size>(), line_by_component = Map<Size, Size>()
  for at, line in lines {
    line_by_cause[line.cause] = at
    for component in line.components { line_by_component[component] = at }
  }

  Review {
    changes: changes.between(both),
    previous,
    latest,
    pairing,
    both,
    lines,
    line_by_cause,
    line_by_component,
  }
}

// The figures under the five headings add up as the lines do.
pub proof fn subtotals_add_up(lines: [Line]) {
  claim subtotal(lines, :added)
      + subtotal(lines, :shared)
      + subtotal(lines, :grown)
      + subtotal(lines, :shrunk)
      + subtotal(lines, :removed)
    == lines.sum(line => line.bytes)

  if lines.size > 0 { subtotals_add_up(lines[..lines.size - 1]) }
}

pub fn Review.line_for(self, cause: Cause) -> read Line? {
  from self

  @lines[try @line_by_cause.get(cause)]
}

// What's charged to a change and to no other.
pub fn Review.own_line(self, change: Change) -> read Line? { @line_for(change.as_sole_cause()) }

pub fn Review.charge(self, change: Change) -> Int {
  claim every line in @lines {
    if is_own_line(line, change) { result == line.bytes }
  }

  claim result == 0 or any line in @lines { is_own_line(line, change) }

  @own_line(change)?.bytes else 0
}

spec fn is_own_line(line: Line, change: Change) -> Bool {
  match line.cause {
    :added(:alone(door)) => change == :added(door)
    :removed(:alone(door)) => change == :removed(door)
    :resized(component) => change == :resized(component)
    else => false
  }
}

// The line that a component is on, unless it hasn't changed.
pub fn Review.line_of(self, component: Size) -> read Line? {
  @lines[try @line_by_component.get(component)]
}

pub fn Review.shared_lines(self) -> List<Line> {
  @lines.filter(line => line.cause is :added(:shared(_)) | :removed(:shared(_)))
}

// Where a size falls between nothing and the largest line, for drawing it to scale.
pub fn Review.share_of_largest(self, bytes: Int) -> F64 {
  largest = max(@lines.first()?.bytes else 0, -(@lines.last()?.bytes else 0))
  F64(bytes.abs()) / F64(max(largest, 1))
}
