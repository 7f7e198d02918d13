type Node = Int where 0 <= it < 8

test "a parent is level with the middle of its children" {
  layout = arrange(3, [(0, 1), (0, 2)])
  expect layout.corners
    == [Point { x: 0.0, y: 33.0 }, Point { x: 186.0, y: 6.0 }, Point { x: 186.0, y: 60.0 }]
  expect layout.width == 318.0 and layout.height == 108.0
}

test "only the edge that closes a circle goes backward" {
  layout = arrange(4, [(0, 1), (1, 2), (2, 1), (0, 3), (3, 2)])
  expect layout.wires.map(wire => wire.is_backward) == [false, false, true, false, false]
}

expect arrange(0, []).corners == []

test "no box overlaps another or a wire, and each wire joins its own boxes" (
  pairs: [(Node, Node); 12],
) {
  edges = pairs.filter(((from, to)) => from != to).map(((from, to)) => (Size(from), Size(to)))
  layout = arrange(8, edges, wanted_width: 250.0, room: each(0.0, 840.0))
  for at, corner in layout.corners {
    expect 0.0 <= corner.y <= layout.height - box_height
      and corner.x <= layout.width - layout.box_width
    expect layout.corners[..at].all(
      other => other.x != corner.x or (other.y - corner.y).abs() > box_height
    )
  }

  for at, wire in layout.wires {
    (from, to) = edges[at]
    (left, right) = if wire.is_backward { (to, from) } else { (from, to) }
    (start, end) = (layout.corners[left], layout.corners[right])
    expect wire.points.first()
      == Point { x: start.x + layout.box_width, y: start.y + box_height / 2.0 }
    expect wire.points.last() == Point { x: end.x, y: end.y + box_height / 2.0 }
    for point in wire.points[..wire.points.size - 1] {
      expect not layout.corners.any(
        box => box.x == point.x and box.y <= point.y <= box.y + box_height
      )
    }
  }
}
