import ./builders { compared, plan_of }
import ./sketch { Sketch }

test "each kind of change is called what it is" {
  both = compared(
    "app 1 -> pay, db, ads\npay 20\ndb 30\nads 7000\nwatch 80",
    "app 1 -> pay, db, chat\npay 21\ndb 29\nchat 400 -> db\nwidget 90000",
  )
  expect changes.between(both).map(it => "{it.title(both)}: {kind_of(it, both)}").sorted() == [
    "app → ads: Removed reference",
    "app → chat: New reference",
    "chat → db: From a new component",
    "db: Shrank in place",
    "pay: Grew in place",
    "the build → watch: Removed entry point",
    "the build → widget: New entry point",
  ]
}

test "a list that's cut short names the largest, whether they've come or gone" {
  (few, many) = ("app 1", "app 1 -> a, b, c, d\na 20\nb 40\nc 10\nd 30")
  both = if each(false, true) { compared(few, many) } else { compared(many, few) }
  expect names([2, 3, 4, 5], both, most: 3) == "b, d and 2 more"
  expect names([2, 3, 4, 5], both) == "a, b, c and d"
}

test "shared baggage that has gone comes back whole, or not at all" (sketch: Sketch, picks: u64) {
  review = sketch.review()
  projected = plan_of(review, picks).projected
  for line in review.shared_lines().filter(it => it.cause is :removed(_)) {
    is_back = fate(line, projected) == "Comes back"
    expect line.components.all(c => projected.is_shipped[c] == is_back)
  }
}
