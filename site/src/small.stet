// The changes, and the lines of shared baggage, that the developer has asked the page to ignore.
import ./changes { Change }
import ./ledger { Line }
import ./sizes { Bytes }

pub type Small { pub readonly size: Bytes, changes: Set<Change> }

// Nothing is small.
pub fn Small.new() -> Small { Small { size: 0, changes: Set() } }

pub fn Small.under(size: Bytes, weights: Map<Change, Int>, reversed: Set<Change>) -> Small {
  claim result.size == size
  claim every change: Change {
    result.has(change)
      == (weights.get(change) is some(weight)
        and -size < weight < size
        and not reversed.has(change))
  }

  var found = Set<Change>()
  for change, weight in weights {
    if weight.abs() < size and not reversed.has(change) { found.add(change) }
  }

  Small { size, changes: found }
}

pub fn Small.has(self, change: Change) -> Bool { @changes.has(change) }

pub fn Small.has_line(self, line: Line) -> Bool { line.bytes.abs() < @size }
