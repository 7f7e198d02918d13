import ./builders { plan_of, review_of, small_under }
import ./listing
import ./plan { Decision }
import ./renames { Corrections }
import ./report_sketch { ReportSketch }
import ./sketch { Sketch }
import ./slow_models { is_plainly_small, plainly_reached, size_near }

const previous = "app 0 -> pay\npay 0"

const latest =
  "app 0 -> pay, maps, chat\npay 0 -> scan\nmaps 500\nchat 10 -> video\nscan 20 -> video\nvideo 400"

fn suggested(review: Review, limit: Int, decided: [(Str, Decision)] = []) -> Text {
  plan = Plan(review, Map.of(decided, ((key, decision)) => (Text(key), decision)))
  found = suggest(review, plan, limit) else return "nothing"
  found.map(change => change.title(review.both)).join(", ")
}

test "it reverses no more than it has to" {
  review = review_of(previous, latest)
  expect suggested(review, 930) == ""
  expect suggested(review, 430) == "app → maps"
  expect suggested(review, 429) == "app → maps, app → chat"
  expect suggested(review, 419) == "app → maps, pay → scan"
  expect suggested(review, 0) == "app → maps, app → chat, pay → scan"
}

test "it builds on what's reversed, and leaves what's accepted" {
  review = review_of(previous, latest)
  expect suggested(review, 500, [("added app → maps", :accepted)]) == "app → chat, pay → scan"
  expect suggested(review, 499, [("added app → maps", :accepted)]) == "nothing"
  expect suggested(review, 0, [("added app → chat", :reversed)]) == "app → maps, pay → scan"
}

test "it won't cut off an old feature" {
  review =
    review_of("app 0 -> pay\npay 9000", "app 0 -> shell, ads\nshell 50 -> pay\npay 9000\nads 20")
  expect suggested(review, 9050) == "app → ads"
  expect suggested(review, 9000) == "nothing"
}

test "it won't cut off an old feature by the second of two cuts either" {
  review = review_of(
    "app 0 -> pay\npay 9000",
    "app 0 -> shell, tabs\nshell 50 -> pay\ntabs 20 -> pay\npay 9000",
  )
  expect suggested(review, 9020) == "app → shell"
  expect suggested(review, 9019) == "nothing"
  expect suggested(review, 9020, [("added app → tabs", :reversed)]) == "nothing"
}

test "it won't take out an accepted reference by cutting off the component that makes it" {
  review = review_of(previous, latest)
  expect suggested(review, 410, [("added chat → video", :accepted)]) == "app → maps, pay → scan"
  expect suggested(review, 409, [("added chat → video", :accepted)]) == "nothing"
}

test "it passes over the largest line if that has an accepted reference inside it" {
  review = review_of("app 0", "app 0 -> chat, maps\nchat 500 -> video\nvideo 10\nmaps 100")
  expect suggested(review, 510) == "app → chat"
  expect suggested(review, 510, [("added chat → video", :accepted)]) == "app → maps"
}

// The plan that the page has once it has saved a suggestion.
fn plan_after(review: Review, plan: Plan, found: [Change]) -> Plan {
  var saved = Map<Text, Decision>()
  for change, decision in plan.decisions { saved[change.key(review.both)] = decision }
  for change in found { saved[change.key(review.both)] = :reversed }
  Plan(review, saved)
}

test "a suggestion that's followed fits, and keeps every decision and all that's old" (
  sketch: Sketch,
  picks: u64,
  fewer: u64,
  sixteenths: u8,
) {
  review = sketch.review()
  plan = plan_of(review, picks & fewer)
  limit = plan.projected.size - 1 - plan.projected.size * Int(sixteenths % 16) / 16
  found = suggest(review, plan, limit) else return
  followed = plan_after(review, plan, found)

  stays = plainly_reached(followed.projected.wiring.references)
  expect stays.keys().sum(c => Int(followed.projected.bytes[c])) <= limit
  expect plan.decisions.all((change, decision) => followed.decisions.get(change) == decision)
  for c in plainly_reached(plan.projected.wiring.references) {
    makes_accepted = plan.decisions.any(
      (change, decision) => decision == :accepted and change is :added(it) and it.from == c
    )
    expect stays.has(c) or not (review.both.previous.is_shipped[c] or makes_accepted)
  }
}

// The last check in `suggest` would hide a search that went wrong, by finding nothing.
test "a way is found whenever it's safe to reverse all the growth, and that would fit" (
  sketch: Sketch,
) {
  review = sketch.review()
  plan = Plan(review, Map())
  growth = review.lines.filter(line => line.bytes > 0).flat_map(line => changes.behind(line.cause))
  smallest = plan_after(review, plan, growth).projected
  keeps_all_that_is_old = every c in 0..smallest.count() {
    smallest.is_shipped[c] or not review.both.is_in_both(c)
  }

  if keeps_all_that_is_old { expect suggest(review, plan, smallest.size) is not none }
}

// A library that many old screens have taken up, and two new features that share another.
fn widely_shared(screens: Size, sdk: Int, feature: Int, video: Int) -> Review {
  before = "app 0\n" + List.filled_by(screens, n => "screen{n} 0\n").join("")
  uses = List.filled_by(screens, n => "screen{n} -> sdk\n").join("")
  features = "app -> chat, scan\nchat {feature} -> video\nscan {feature} -> video\nvideo {video}"
  review_of(before, "{before}{uses}sdk {sdk}\n{features}")
}

test "it leaves alone a library that 50 screens use, if the app fits without cutting it" {
  expect suggested(widely_shared(50, 500, 300, 400), 500) == "app → chat, app → scan"
}

fn expect_each_is_needed(review: Review, sixteenths: u8) {
  plan = Plan(review, Map())
  limit = plan.projected.size * Int(sixteenths % 16) / 16
  found = suggest(review, plan, limit) else return
  for change in found {
    expect plan_after(review, plan, found.filter(other => other != change)).projected.size > limit
  }
}

test "the app wouldn't fit without any one reversal that's suggested" (
  sketch: Sketch,
  sixteenths: u8,
) {
  expect_each_is_needed(sketch.review(), sixteenths)
}

test "every suggested cut is needed, however many references share a library" (
  sdk: u8,
  feature: u8,
  video: u8,
  sixteenths: u8,
) {
  expect_each_is_needed(widely_shared(each(2, 39, 41, 60), sdk, feature, video), sixteenths)
}

fn with_libraries(count: Size) -> Review {
  libraries = List.filled_by(count, n => "app -> lib{n + 1}\nlib{n + 1} 10")
  review_of("app 100", "app 100\n{libraries.join("\n")}")
}

test "it finds a way that takes 95 small libraries" {
  review = with_libraries(100)
  plan = Plan(review, Map())
  found = suggest(review, plan, 150) else panic("reversing 95 of them fits")
  expect found.size == 95 and plan_after(review, plan, found).projected.size == 150
  expect suggest(review, plan, 99) is none
}

// What a plain search finds in the app after more reversals.
fn plainly_left(review: Review, plan: Plan, more: [Change]) -> (Set<Size>, Int) {
  references = plan.projected.wiring.references.filter(it => not more.has(:added(it)))
  stays = plainly_reached(references)
  size = stays.keys().sum(
    c => Int(
      if more.has(:resized(c)) { review.both.previous.bytes[c] } else { plan.projected.bytes[c] }
    )
  )
  (stays, size)
}

// A slow model of the whole search. It takes each line of growth that's open and safe, largest
// first, until the app fits. Then it leaves out each reversal that it can, the last one first.
fn plain_suggestion(review: Review, plan: Plan, limit: Int, size: Int = 0) -> List<Change>? {
  needed = plainly_left(review, plan, []).0
    .keys()
    .filter(
      c => review.both.previous.is_shipped[c]
        or plan.decisions.any(
          (change, made) => made == :accepted and change is :added(it) and it.from == c
        )
    )

  var found = List<Change>()
  for line in review.lines.filter(it => it.bytes > 0).sorted_by(it => -it.bytes) {
    if plainly_left(review, plan, found).1 <= limit { break }
    group = changes.behind(line.cause)
    if group.any(change => plan.decisions.get(change) == :accepted) { continue }
    if size > 0 and group.any(change => is_plainly_small(change, review, plan, size)) { continue }
    if line.components.any(c => review.both.name(c) == "(bundler)") { continue }
    more = found + group.filter(change => not plan.reversed.has(change) and not found.has(change))
    stays = plainly_left(review, plan, more).0
    if needed.all(c => stays.has(c)) { found = more }
  }

  if plainly_left(review, plan, found).1 > limit { return none }
  for change in found.reversed() {
    fewer = found.filter(other => other != change)
    if plainly_left(review, plan, fewer).1 <= limit { found = fewer }
  }

  found
}

type Libraries = Int where 0 <= it <= 60

test "a suggestion is the one that a slow model gives, however many lines of growth there are" (
  sketch: Sketch,
  count: Libraries,
  picks: u64,
  fewer: u64,
  sixteenths: u8,
) {
  app = sketch.name(0, :latest)
  libraries = List.filled_by(each(0, count), n => "\n{app} -> lib{n}\nlib{n} {70_000 + n}")
  review = Review(
    listing.parse(sketch.listing(:previous)),
    listing.parse(sketch.listing(:latest) + libraries.join("")),
    sketch.corrections(),
  )
  plan = plan_of(review, picks & fewer)
  limit = plan.projected.size * Int(sixteenths % 17) / 16
  expect suggest(review, plan, limit) == plain_suggestion(review, plan, limit)
}

test "with a size to ignore, a suggestion is still the slow model's" (
  sketch: Sketch,
  picks: u64,
  fewer: u64,
  sixteenths: u8,
  pick: u16,
) {
  review = sketch.review()
  (plan, size) = (plan_of(review, picks & fewer), size_near(review, pick))
  limit = plan.projected.size * Int(sixteenths % 17) / 16
  small = small_under(size, review, plan)
  found = suggest(review, plan, limit, small)
  expect found == plain_suggestion(review, plan, limit, size)

  // The developer is never left unaware that the size is what's in the way.
  if found is none and suggest(review, plan, limit) is not none {
    expect passes_over_small_growth(review, small)
  }
}

test "it frees small baggage that large changes share, but not what a small one shares" {
  review = review_of(
    "app 0 -> a, b, c\na 0\nb 0\nc 0",
    "app 0 -> a, b, c\na 0 -> x, y\nb 0 -> x, y\nc 0 -> y\nx 0 -> p\ny 0 -> p, q\np 60\nq 60",
  )
  plan = Plan(review, Map())
  expect suggest(review, plan, 60, small_under(100, review, plan))?.size == 3
  expect suggest(review, plan, 59, small_under(100, review, plan)) is none
  expect suggest(review, plan, 59, small_under(60, review, plan))?.size == 5
}

test "only growth that a team could trim counts as passed over" {
  (after, expected) = each(
    ("app 90\n(bundler) 10", false),
    ("app 100\n(bundler) 20", false),
    ("app 100 -> (bundler)\n(bundler) 10", false),
    ("app 200\n(bundler) 10", false),
    ("app 199\n(bundler) 10", true),
  )
  review = review_of("app 100\n(bundler) 10", after)
  expect passes_over_small_growth(review, small_under(100, review, Plan(review, Map()))) == expected
}

test "it finds a way that takes every line of 3,400 components" {
  review = with_libraries(3399)
  expect suggest(review, Plan(review, Map()), 100)?.size == 3399
}

test "between reports too, a suggestion is the slow model's, which leaves the bundler alone" (
  before: ReportSketch,
  after: ReportSketch,
  sixteenths: u8,
) {
  earlier = if each(false, true) {
    report.parse(before.text())
  } else {
    listing.parse("src/main.js 1")
  }

  review = Review(earlier, report.parse(after.text()), Corrections {})
  plan = Plan(review, Map())
  limit = plan.projected.size * Int(sixteenths % 17) / 16
  expect suggest(review, plan, limit) == plain_suggestion(review, plan, limit)
}
