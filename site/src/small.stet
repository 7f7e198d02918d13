// The changes, and the lines of shared baggage, that the developer has asked the page to ignore.
import ./changes { Change }
import ./ledger { Line }
import ./review { Review }
import ./sizes { Bytes }

pub type Small { pub readonly size: Bytes, changes: Set<Change> }

pub fn Small.new() -> Small {
  claim result.size == 0 and every change: Change { not result.has(change) }

  Small { size: 0, changes: Set() }
}

pub fn Small.under(size: Bytes, stakes: Map<Change, Int>, reversed: Set<Change>) -> Small {
  claim result.size == size
  claim every change: Change {
    result.has(change)
      == (stakes.get(change) is some(stake) and stake < size and not reversed.has(change))
  }

  var found = Set<Change>()
  for change, stake in stakes {
    if stake < size and not reversed.has(change) { found.add(change) }
  }

  Small { size, changes: found }
}

pub fn Small.has(self, change: Change) -> Bool { @changes.has(change) }

pub fn Small.has_line(self, line: Line) -> Bool { line.bytes.abs() < @size }

// A line is part of each change that it's charged to, so it's on the map unless they're all small.
pub fn Small.hides(self, line: Line) -> Bool {
  @has_line(line) and changes.behind(line.cause).all(change => @has(change))
}

// The line that the map shows a component on, unless it's drawn as if it hadn't changed.
pub fn Small.shown_line_of(self, component: Size, review: Review) -> read Line? {
  from review

  line = try review.line_of(component)
  if @hides(line) { none } else { line }
}
