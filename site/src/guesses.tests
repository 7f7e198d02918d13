import ./listing
import ./sketch { Sketch }
import ./slow_models { plain_entries, plainly_lasting }

test "there's a warning for each line that's misread and each circle with no way in, and no other" (
  sketch: Sketch,
) {
  text = sketch.listing(:latest)
  arrow = each(" -> ", " => ", "=>", " –> ", " --> ", " ⇒ ", "⟶", " > ", ": ", ", ", " ")
  meant = listing.parse(text)
  build = listing.parse(text.replace(" -> ", arrow)) catch _ { return }

  misread = build.components.count(component => not meant.components.has(component))
  expect misread > 0 or build.references == meant.references
  expect about(build).size == misread + build.circles_without_entry().size
}

test "the circles that are warned of have just the entry points that had to be guessed" (
  sketch: Sketch,
) {
  review = sketch.review()
  (latest, lasting) = (review.latest, plainly_lasting(review))
  ways_in = ways_into_circles(review.previous, latest, sketch.corrections())
  guessed = plain_entries(latest, lasting).filter(
    c => not lasting.has(c)
      and not latest.declared_entries.has(c)
      and latest.references.any(((_, to)) => to == c)
  )
  circles = latest.circles_without_entry(ways_in)
  expect circles.flatten().sorted() == guessed and about(latest, ways_in).size == circles.size
}
