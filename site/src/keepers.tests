import ./sizes { Bytes }

fn keepers_of(bytes: List<Bytes>, pairs: [(Size, Size)]) -> Keepers {
  Keepers(Bundle(bytes, pairs.map(((from, to)) => Reference { from, to })))
}

test "a reference doesn't keep what's reached another way" {
  diamond = keepers_of([0, 1, 1, 1, 1], [(root, 1), (root, 2), (1, 3), (2, 3), (1, 4)])
  expect diamond.components_kept_alone(Reference { from: root, to: 1 }) == [1, 4]
  expect diamond.components_kept_alone(Reference { from: 1, to: 3 }) == []
}

test "a circle doesn't keep itself in the app" {
  circle = keepers_of([0, 1, 1, 1], [(root, 1), (1, 2), (2, 3), (3, 2), (3, 3)])
  expect circle.components_kept_alone(Reference { from: 1, to: 2 }) == [2, 3]
  expect circle.components_kept_alone(Reference { from: 3, to: 2 }) == []
}

test "a circle stays whole while there's a second way into it" {
  circle = keepers_of([0, 1, 1, 1], [(root, 1), (1, 2), (2, 3), (3, 2), (root, 3)])
  expect circle.components_kept_alone(Reference { from: 1, to: 2 }) == []
}
