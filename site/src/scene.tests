import ./builders { named, plan_of, review_of, small_under }
import ./plan { Plan }
import ./sketch { Sketch }
import ./slow_models { is_plainly_small, size_near }

test "the map has what changed and the way to it, and nothing else" {
  previous = "app 1 -> pay, db\npay 10 -> db, ads\ndb 5\nads 900 -> db"
  review = review_of(previous, "app 1 -> pay, db\npay 10 -> db, scan\ndb 5\nscan 70")
  scene = scene_of(review, [], [])
  expect scene.components.map(c => Text(review.both.name(c))) == ["app", "pay", "ads", "scan"]
  expect scene.links.map(
    link => link.change?.key(review.both) else review.both.describe(link.reference)
  ) == ["app → pay", "added pay → scan", "removed pay → ads"]
  expect scene.left_out == 0
}

test "a crowded map keeps the largest changes, and makes room for the selected one" {
  libraries = List.filled_by(100, n => "app -> lib{n}\nlib{n} {n + 1} KB").join("\n")
  review = review_of("app 1", "app 1\n{libraries}")
  crowded = scene_of(review, [], [])
  expect crowded.components.size == most_components and crowded.left_out == 73
  expect crowded.components.all(
    c => review.both.name(c) == "app" or review.both.latest.bytes[c] > 73_000
  )

  smallest = named(review.both, ["added app → lib0"]).keys()
  expect scene_of(review, smallest, []).components.any(c => review.both.name(c) == "lib0")
}

test "a change deep in the app is shown without the long way to it" {
  chain = "app 1 -> home\nhome 1 -> pay\npay 1 -> cards\ncards 1"
  review = review_of(chain, "{chain} -> scan\nscan 70")
  expect scene_of(review, [], []).components.map(c => Text(review.both.name(c)))
    == ["cards", "scan"]
}

test "no button covers any of another" (sketch: Sketch) {
  centers = scene_of(sketch.review(), [], []).buttons.map(button => button.center)
  for at, center in centers {
    for other in centers[..at] {
      (across, down) = (center.x - other.x, center.y - other.y)
      expect across * across + down * down >= 4.0 * button_radius * button_radius
    }
  }
}

fn scene_under(size: u16, review: Review) -> Scene {
  scene_of(review, [], [], small: small_under(size, review, Plan(review, Map())))
}

test "small changes take no room on the map, and aren't counted as left out" {
  libraries = List.filled_by(100, n => "app -> lib{n}\nlib{n} {n + 1}").join("\n")
  review = review_of("app 1", "app 1\n{libraries}")
  (size, boxes, left_out) = each((61, 28, 13), (91, 11, 0), (101, 0, 0))
  scene = scene_under(u16(size), review)
  expect scene.components.size == boxes and scene.left_out == left_out
}

test "a large change is still shown whole, however small its parts are" {
  parts = List.filled_by(10, n => "sdk -> part{n}\npart{n} 20").join("\n")
  scene = scene_under(100, review_of("app 1", "app 1 -> sdk\nsdk 1\n{parts}"))
  expect scene.components.size == 12 and scene.left_out == 0
}

test "the map has every change that isn't small, and no other" (
  sketch: Sketch,
  picks: u64,
  pick: u16,
) {
  review = sketch.review()
  (plan, size) = (plan_of(review, picks), size_near(review, pick))
  small = small_under(size, review, plan)
  scene = scene_of(review, [], [], small: small)
  for change in review.changes {
    is_shown = match change {
      :resized(c) => scene.components.has(c) and small.shown_line_of(c, review) is not none
      else => scene.links.any(link => link.change == change)
    }

    expect is_shown != is_plainly_small(change, review, plan, size)
  }

  for line in review.lines {
    is_wanted = changes.behind(line.cause).any(it => not is_plainly_small(it, review, plan, size))
    expect line.components.all(c => (small.shown_line_of(c, review) is not none) == is_wanted)
  }
}
