import ./builders { plan_of, review_of }
import ./projection { saving_from }
import ./sketch { Sketch }
import ./slow_models { plainly_reached }

test "a saved decision is about one change, and no other" (sketch: Sketch) {
  review = sketch.review()
  for change in review.changes {
    plan = Plan(review, Map.of([change], it => (it.key(review.both), Decision.reversed)))
    expect plan.reversed.keys() == [change]
  }
}

test "a decision follows its names when the lines of a listing move" {
  saved = Map.of(["added app → chat", "resized pay"], key => (Text(key), Decision.reversed))
  latest = each(
    "app 1 -> pay, chat, maps\npay 25\nchat 300\nmaps 4000",
    "maps 4000\nchat 300\npay 25\napp 1 -> maps, chat, pay",
  )
  expect Plan(review_of("app 1 -> pay\npay 20", latest), saved).projected.size == 4021
}

test "the figure beside a change is how far reversing it moves the size, whatever else is reversed" (
  sketch: Sketch,
  picks: u64,
) {
  review = sketch.review()
  plan = plan_of(review, picks)
  for change in review.changes {
    expect (plan.own_trim(change)?.changes else []) == [change].filter(it => plan.reversed.has(it))
    if plan.reversed.has(change) { continue }

    var references = copy plan.projected.wiring.references, bytes = copy plan.projected.bytes
    match change {
      :added(cut) => references.retain(reference => reference != cut)
      :removed(restored) => references.push(restored)
      :resized(c) => bytes[c] = review.both.previous.bytes[c]
    }

    size = plainly_reached(references).keys().sum(c => Int(bytes[c]))
    expect saving_from(review.both, plan.reversed, plan.projected, change)
      == plan.projected.size - size
  }
}
