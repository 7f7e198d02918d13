// Lays a graph out in columns, so that its edges run from left to right.
import graph

pub const narrowest_box = 132.0
pub const box_height = 42.0
const column_gap = 54.0
const box_gap = 12.0
const lane_height = 10.0
const sweeps = 4

pub data Point { x: F64, y: F64 }

// An edge that closes a circle has to point to the left. Its points still go from left to right.
pub data Wire { points: List<Point>, is_backward: Bool }

// The way back round a circle is moved down, so that it doesn't hide the way there.
pub fn Wire.shift(self) -> F64 {
  if @is_backward { 9.0 } else { 0.0 }
}

// A wire is drawn as Bézier curves that are level at both ends. `share` goes from 0 to 1.
pub fn Wire.point_on_first_curve(self, share: F64) -> Point {
  (start, end) = (@points[0], @points[1])
  Point {
    x: start.x + (end.x - start.x) * share * (1.5 * (1.0 - share) + share * share),
    y: start.y + (end.y - start.y) * share * share * (3.0 - 2.0 * share) + @shift(),
  }
}

// `corners` has the top left of each node's box, and `wires` the way that each edge takes.
pub data Layout { corners: List<Point>, wires: List<Wire>, box_width: F64, width: F64, height: F64 }

// A slot is a node's box, or a lane that takes a long edge between the boxes of a column.
type Slot {
  column: Size,
  height: F64,
  middle: F64 = 0.0,
  left: List<Size> = [],
  right: List<Size> = [],
}

// The boxes grow toward `wanted_width` for as long as all of the columns fit in `room`.
pub fn arrange(
  count: Size,
  edges: [(Size, Size)],
  wanted_width: F64 = 0.0,
  room: F64 = 0.0,
) -> Layout {
  ranks = ranks_of(count, edges)
  forward = edges.map(((from, to)) => if ranks[from] < ranks[to] { (from, to) } else { (to, from) })
  var slots =
    columns_of(ranks, forward).map(column => Slot { column, height: box_height + box_gap })
  var chains = List<List<Size>>()
  for (from, to) in forward { chains.push(connect(edit slots, from, to)) }
  untangle(edit slots)

  top = slots.map(slot => slot.middle - slot.height / 2.0).min() else 0.0
  for edit slot in slots { slot.middle = (slot.middle - top).round() }

  columns = (slots.map(slot => slot.column).max() else 0) + 1
  box_width =
    max(narrowest_box, min(wanted_width, (room + column_gap) / F64(columns) - column_gap).floor())
  Layout {
    corners: slots[..count].map(slot => Point {
      x: left_of(slot, box_width),
      y: slot.middle - box_height / 2.0,
    }),
    wires: List.filled_by(edges.size, at => Wire {
      points: points_along(chains[at], slots, box_width),
      is_backward: forward[at] != edges[at],
    }),
    box_width,
    width: F64(columns) * (box_width + column_gap) - column_gap,
    height: slots.map(slot => slot.middle + slot.height / 2.0).max() else 0.0,
  }
}

// Ranks the nodes so that each edge goes to a higher rank, unless it closes a circle.
fn ranks_of(count: Size, edges: [(Size, Size)]) -> List<Int> {
  wiring = graph.Graph.from_edges(count, edges.map(((from, to)) => (Int(from), Int(to))))
    else panic("edges are between the nodes")
  var ranks = List.filled(count, 0)
  for at, node in wiring.postorder(List.filled_by(count, node => node)) { ranks[node] = count - at }
  ranks
}

// Each node goes just to the right of everything that leads to it.
fn columns_of(ranks: [Int], forward: [(Size, Size)]) -> List<Size> {
  var columns = List<Size>.filled(ranks.size, 0)
  for (from, to) in forward.sorted_by(edge => ranks[edge.0]) {
    columns[to] = max(columns[to], columns[from] + 1)
  }

  columns
}

// Links two boxes, by a new lane in each column between them. Returns the slots on the way.
fn connect(edit slots: List<Slot>, from: Size, to: Size) -> List<Size> {
  var chain: List<Size> = [from]
  for column in slots[from].column + 1..slots[to].column {
    chain.push(slots.size)
    slots.push(Slot { column, height: lane_height })
  }

  chain.push(to)
  for at in 1..chain.size {
    slots[chain[at - 1]].right.push(chain[at])
    slots[chain[at]].left.push(chain[at - 1])
  }

  chain
}

// Moves each slot toward its neighbors on one side and then the other, which undoes most crossings.
fn untangle(edit slots: List<Slot>) {
  var columns = List.filled((slots.map(slot => slot.column).max() else 0) + 1, List<Size>())
  for at, slot in slots { columns[slot.column].push(at) }

  for _ in 0..sweeps {
    for column in columns { settle(edit slots, column, slot => slot.left) }
    for column in reverse columns { settle(edit slots, column, slot => slot.right) }
  }

  for column in columns[1..] { settle(edit slots, column, slot => slot.left + slot.right) }
}

// Slots that want the same place are stacked in a pile, which is centered on what they wanted.
data Pile { members: List<Size>, top: F64, height: F64 }

fn settle(edit slots: List<Slot>, column: [Size], neighbors_of: fn(Slot) -> List<Size>) {
  wishes = column.map(at => (mean_middle(slots, neighbors_of(slots[at])) else slots[at].middle, at))

  var piles = List<Pile>()
  for (middle, at) in wishes.sorted_by(wish => (wish.0, slots[wish.1].middle)) {
    var pile = Pile {
      members: [at],
      top: middle - slots[at].height / 2.0,
      height: slots[at].height,
    }

    while piles.last() is some(above) and above.top + above.height > pile.top {
      pile = stacked(above, pile)
      _ = piles.pop()
    }

    piles.push(pile)
  }

  for pile in piles {
    var top = pile.top
    for at in pile.members {
      slots[at].middle = top + slots[at].height / 2.0
      top += slots[at].height
    }
  }
}

fn mean_middle(slots: [Slot], chosen: [Size]) -> F64? {
  if chosen.is_empty() { none } else { chosen.sum(at => slots[at].middle) / F64(chosen.size) }
}

fn stacked(above: Pile, take below: Pile) -> Pile {
  overlap = above.top + above.height - below.top
  share = F64(below.members.size) / F64(above.members.size + below.members.size)
  Pile {
    members: above.members + below.members,
    top: above.top - overlap * share,
    height: above.height + below.height,
  }
}

fn left_of(slot: Slot, box_width: F64) -> F64 { F64(slot.column) * (box_width + column_gap) }

// A wire leaves the right of its first box, crosses each lane, and ends at the left of its last.
fn points_along(chain: [Size], slots: [Slot], box_width: F64) -> List<Point> {
  var points = List<Point>()
  for step, at in chain {
    slot = slots[at]
    if step > 0 {
      points.push(Point { x: left_of(slot, box_width), y: slot.middle })
    }

    if step < chain.size - 1 {
      points.push(Point { x: left_of(slot, box_width) + box_width, y: slot.middle })
    }
  }

  points
}
