import ./helpers { review_of }
import ./plan { Decision }

const previous = "app 0 -> pay\npay 0"

const latest =
  "app 0 -> pay, maps, chat\npay 0 -> scan\nmaps 500\nchat 10 -> video\nscan 20 -> video\nvideo 400"

fn suggested(review: Review, limit: Int, decided: [(Str, Decision)] = []) -> Text {
  plan = Plan(review, Map.of(decided, ((key, decision)) => (Text(key), decision)))
  found = suggest(review, plan, limit) else return "nothing"
  found.map(change => change.title(review.both)).join(", ")
}

test "it reverses no more than it has to" {
  review = review_of(previous, latest)
  expect suggested(review, 930) == ""
  expect suggested(review, 430) == "app → maps"
  expect suggested(review, 429) == "app → maps, app → chat"
  expect suggested(review, 419) == "app → maps, pay → scan"
  expect suggested(review, 0) == "app → maps, app → chat, pay → scan"
}

test "it builds on what's reversed, and leaves what's accepted" {
  review = review_of(previous, latest)
  expect suggested(review, 500, [("added app → maps", :accepted)]) == "app → chat, pay → scan"
  expect suggested(review, 499, [("added app → maps", :accepted)]) == "nothing"
  expect suggested(review, 0, [("added app → chat", :reversed)]) == "app → maps, pay → scan"
}

test "it won't cut off an old feature" {
  review =
    review_of("app 0 -> pay\npay 9000", "app 0 -> shell, ads\nshell 50 -> pay\npay 9000\nads 20")
  expect suggested(review, 9050) == "app → ads"
  expect suggested(review, 9000) == "nothing"
}
