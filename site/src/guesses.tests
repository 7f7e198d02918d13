import ./listing
import ./sketch { Sketch }

test "there's a warning for each line that's misread and each circle with no way in, and no other" (
  sketch: Sketch,
) {
  text = sketch.listing(:latest)
  arrow = each(" -> ", " => ", "=>", " –> ", " --> ", " ⇒ ", "⟶", " > ", ": ", ", ", " ")
  meant = listing.parse(text)
  build = listing.parse(text.replace(" -> ", arrow)) catch _ { return }

  misread = build.components.count(component => not meant.components.has(component))
  expect misread > 0 or build.references == meant.references
  expect about(build).size == misread + build.circles_without_entry().size
}
