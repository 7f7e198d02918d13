import ./reach { root }

fn bundle_of(bytes: List<Bytes>, pairs: [(Size, Size)]) -> Bundle {
  Bundle(bytes, pairs.map(((from, to)) => Reference { from, to }))
}

test "a bundle weighs what its references lead to" {
  bundle = bundle_of([0, 1, 20, 300], [(root, 1), (1, 2), (3, 2)])
  expect bundle.is_shipped == [true, true, true, false]
  expect bundle.size == 21
}

test "a reference doesn't keep what's reached another way" {
  diamond = bundle_of([0, 1, 1, 1, 1], [(root, 1), (root, 2), (1, 3), (2, 3), (1, 4)])
  expect diamond.kept_only_by(Reference { from: root, to: 1 }) == [1, 4]
  expect diamond.kept_only_by(Reference { from: 1, to: 3 }) == []
}

test "a circle doesn't keep itself in the app" {
  circle = bundle_of([0, 1, 1, 1], [(root, 1), (1, 2), (2, 3), (3, 2), (3, 3)])
  expect circle.kept_only_by(Reference { from: 1, to: 2 }) == [2, 3]
  expect circle.kept_only_by(Reference { from: 3, to: 2 }) == []
}

test "a circle stays whole while there's a second way into it" {
  circle = bundle_of([0, 1, 1, 1], [(root, 1), (1, 2), (2, 3), (3, 2), (root, 3)])
  expect circle.kept_only_by(Reference { from: 1, to: 2 }) == []
}
