import ./builders { review_of }
import ./changes
import ./scene { scene_of }

type Pixels = Int where 280 <= it <= 1100

test "any tree of changed files opens legibly, with any one of its changes in view" (
  parents: [u8; 40],
  width: Pixels,
  chosen: u8,
) {
  spread = each(1, 4, 40)
  imports =
    List.filled_by(40, n => "f{Int(parents[n]) % min(n + 1, spread)} -> f{n + 1}\n").join("")
  review = review_of(
    imports + List.filled_by(41, n => "f{n} 1\n").join(""),
    imports + List.filled_by(41, n => "f{n} {2 + n}\n").join(""),
  )
  focus = [review.changes[Int(chosen) % 41]]
  drawn = scene_of(review, focus, [])
  (frame, areas) = (Frame(drawn.layout, F64(width)), drawn.areas_of(focus, []))
  expect F64(width) * frame.scale / frame.width >= 0.8
  expect frame.shows(areas[0], frame.aimed_at(areas, frame.scale))
}

test "a tall map has its largest change level with where that starts" {
  libraries = List.filled_by(40, n => "app -> lib{n}\nlib{n} {n + 1} KB").join("\n")
  review = review_of("app 1", "app 1\n{libraries}")
  drawn = scene_of(review, [], [])
  areas = drawn.areas_of(changes.behind(review.lines[0].cause), [])
  frame = Frame(drawn.layout, 840.0)
  opening = frame.aimed_at(areas, frame.scale)
  expect frame.scale > 2.0 and areas.size == 3 and areas.all(area => frame.shows(area, opening))
}

test "a map that's shown whole isn't moved toward the selection" {
  review = review_of("app 1\nwidget 1", "app 1 -> maps\nmaps 9\nwidget 2")
  drawn = scene_of(review, [], [])
  areas = drawn.areas_of([review.changes[each(0, 1)]], [])
  frame = Frame(drawn.layout, each(840.0, 300.0))
  expect frame.scale == 1.0 and frame.aimed_at(areas, frame.scale) == Zoom()
}
