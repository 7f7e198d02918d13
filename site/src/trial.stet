// A projection that's changed in place, for a search that tries thousands of reversals. It isn't
// proved, so whatever is found with it has to be checked by a real projection.
import ./bundle { Bundle }
import ./changes { Change }
import ./comparison { Comparison }
import ./reach { root }
import ./sizes { Bytes }

pub type Trial { targets: List<List<Size>>, bytes: List<Bytes> }

pub data Outcome { is_shipped: List<Bool>, size: Int }

pub fn Trial.new(start: Bundle) -> Trial {
  Trial {
    targets: List.filled_by(start.count(), c => start.wiring.targets_of(c).list()),
    bytes: start.bytes,
  }
}

pub fn Trial.reverse(edit self, change: Change, both: Comparison) {
  match change {
    :added(it) => @targets[it.from].retain(to => to != it.to)
    :removed(it) => @targets[it.from].push(it.to)
    :resized(c) => @bytes[c] = both.previous.bytes[c]
  }
}

pub fn Trial.take_back(edit self, change: Change, both: Comparison) {
  if change is :resized(c) {
    @bytes[c] = both.latest.bytes[c]
  } else {
    @reverse(change.opposite(), both)
  }
}

pub fn Trial.outcome(self) -> Outcome {
  var is_shipped = List.filled(@targets.size, false), size = 0
  var waiting: List<Size> = [root]
  is_shipped[root] = true
  while waiting.pop() is some(from) {
    size += @bytes[from]
    for to in @targets[from] {
      if is_shipped[to] { continue }
      is_shipped[to] = true
      waiting.push(to)
    }
  }

  Outcome { is_shipped, size }
}
