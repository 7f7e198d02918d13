import ./builders { plan_of, review_of, small_under }
import ./plan { Plan }
import ./sketch { Sketch }
import ./slow_models { is_plainly_small, size_near }

fn small_titles(previous: Str, latest: Str, size: Bytes) -> List<Text> {
  review = review_of(previous, latest)
  small = small_under(size, review, Plan(review, Map()))
  review.changes.filter(change => small.has(change)).map(change => change.title(review.both))
}

test "a growth or a saving is small once the size is more than it" {
  (previous, latest) = ("pay 500\nfeed 500\nhelp 500", "pay 540\nfeed 460\nhelp 100")
  expect small_titles(previous, latest, 40) == []
  expect small_titles(previous, latest, 41) == ["pay", "feed"]
  expect small_titles(previous, latest, 401) == ["pay", "feed", "help"]
}

test "a new component's own reference is small by what it alone keeps" {
  latest = "app 1 -> chat\nchat 5 -> emoji, fonts\nemoji 100 -> fonts\nfonts 9000"
  expect small_titles("app 1", latest, 0) == []
  expect small_titles("app 1", latest, 100) == ["chat → fonts", "emoji → fonts"]
  expect small_titles("app 1", latest, 101) == ["chat → emoji", "chat → fonts", "emoji → fonts"]
}

test "the small changes are those of a slow model" (sketch: Sketch, picks: u64, pick: u16) {
  review = sketch.review()
  (plan, size) = (plan_of(review, picks), size_near(review, pick))
  small = small_under(size, review, plan)
  for change in review.changes {
    expect small.has(change) == is_plainly_small(change, review, plan, size)
  }
}
