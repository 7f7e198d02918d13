// Finds the shortest way to each component, to show why it's in the app. It isn't proved. The
// charges rest on it too, through `Bundle.backbone`, which checks the routes before they're used.
import ./bundle { Bundle }
import ./reach { Reference, root }

pub type Routes { came_from: List<Size?> }

pub fn Routes.new(bundle: Bundle, cut: Reference? = none) -> Routes {
  var came_from = List<Size?>.filled(bundle.count(), none)
  var waiting = Deque<Size>()
  waiting.push_back(root)
  while waiting.pop_front() is some(from) {
    for to in bundle.wiring.targets_of(from) {
      if to == root or came_from[to] is not none or Reference { from, to } == cut { continue }
      came_from[to] = from
      waiting.push_back(to)
    }
  }

  Routes { came_from }
}

// The components from an entry point to this one, which is empty if there's no way to it.
pub fn Routes.to(self, component: Size) -> List<Size> {
  var stops = List<Size>(), at = component
  while @came_from[at] is some(previous) {
    stops.push(at)
    at = previous
  }

  stops.reversed()
}

pub fn Routes.takes(self, reference: Reference) -> Bool {
  @came_from[reference.to] == reference.from
}

test "a route is the shortest that avoids the cut, and doesn't go round a circle" {
  pairs: List<(Size, Size)> = [(root, 1), (1, 2), (2, 3), (3, 2), (3, 4), (1, 4)]
  bundle = Bundle([0, 1, 1, 1, 1, 1], pairs.map(((from, to)) => Reference { from, to }))
  expect Routes(bundle).to(4) == [1, 4]
  expect Routes(bundle, cut: Reference { from: 1, to: 4 }).to(4) == [1, 2, 3, 4]
  expect Routes(bundle).to(5) == []
}
