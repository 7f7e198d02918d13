import ./builders { review_of }
import ./sizes { max_bytes }

// The total is past 2^53, where JavaScript's own numbers would lose the odd byte.
test "the largest sizes still add up to the byte" {
  parts = List.filled_by(10_000, n => "sdk -> part{n}\npart{n} {max_bytes - 1}").join("\n")
  review = review_of("app 1", "app 3 -> sdk\nsdk 1\n{parts}")
  expect review.lines.map(line => line.bytes) == [9_999_999_999_990_001, 2]
  expect review.both.latest.size == 9_999_999_999_990_004
}
