import ./sketch { Sketch }

test "what's counted is just what the comparison has no team for" (sketch: Sketch) {
  review = sketch.review()
  (previous, latest, both) = (review.previous, review.latest, review.both)
  pairing = if depends_on_renames(previous, latest) {
    copy review.pairing
  } else {
    renames.namesakes(previous, latest)
  }

  (before, after) = in_both(previous, latest, pairing)
  unowned =
    List.filled_by(both.labels.size, c => Size(c))[1..].filter(c => both.labels[c].team is none)
  expect before.left == unowned.count(c => both.previous.is_shipped[c])
  expect after.left == unowned.count(c => both.latest.is_shipped[c])
}

test "those that take a team from the other build are counted apart" {
  expect Teamless { left: 0, covered: 0 }.sentence() == "Every component has a team."
  expect Teamless { left: 1200, covered: 2 }.sentence()
    == "1,200 components are left without a team. 2 more take their teams from the other build."
}
