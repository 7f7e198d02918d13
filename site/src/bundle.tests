import ./reach { root }

test "a bundle weighs what its references lead to" {
  pairs: List<(Size, Size)> = [(root, 1), (1, 2), (3, 2)]
  bundle = Bundle([0, 1, 20, 300], pairs.map(((from, to)) => Reference { from, to }))
  expect bundle.is_shipped == [true, true, true, false]
  expect bundle.size == 21
}
