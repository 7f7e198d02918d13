import ./builders { compared, named }
import ./projection { project }
import ./sketch { Sketch }
import ./slow_models { plainly_reached }

const previous = "app 5 @Core -> pay, ads\npay 10 @Pay\nads 70000"
const latest = """
  app 5 @Core -> pay, chat
  pay 12 @Pay -> scan
  chat 100 @Help -> video
  scan 2000 @Pay -> video
  video 30000
  """

fn lists_after(keys: [Str]) -> List<Text> {
  both = compared(previous, latest)
  reversed = named(both, keys)
  lists = by_team(both, trims(both.latest, project(both, reversed), reversed))
  lists.teams.map(
    list => "{list.team} {list.saving}: {list.trims.map(it => "{it.saving}").join(" ")}"
  ) + lists.joint.map(trim => "{trim.teams(both).join(" and ")} {trim.saving}")
}

test "each team is credited with what it saves alone, and shared baggage is kept apart" {
  expect lists_after([]) == []
  expect lists_after(["added app → chat"]) == ["Core 100: 100"]
  expect lists_after(["added app → chat", "added pay → scan", "resized pay"])
    == ["Pay 2002: 2000 2", "Core 100: 100", "Core and Pay 30000"]
}

test "a cut that frees nothing is listed with no saving" {
  expect lists_after(["added scan → video"]) == ["Pay 0: 0"]
}

test "a cut inside something that leaves anyway isn't counted twice" {
  expect lists_after(["added app → chat", "added chat → video", "added scan → video"])
    == ["Core 100: 100", "Pay 0: 0", "Help 0: 0", "Core and Pay 30000"]
}

test "putting something back is a negative saving" {
  expect lists_after(["removed app → ads"]) == ["Core -70000: -70000"]
}

test "the lists have each reversal once, add up, and drop nothing that's still reached" (
  sketch: Sketch,
  picks: u64,
) {
  both = sketch.compared()
  var reversed = Set<Change>()
  for at, change in changes.between(both) {
    if (picks >> at) & 1 == 1 { reversed.add(change) }
  }

  projected = project(both, reversed)
  all = trims(both.latest, projected, reversed)
  lists = by_team(both, all)
  listed = lists.teams.flat_map(list => list.trims.flat_map(trim => trim.changes))
  expect listed.size == reversed.size and Set.of(listed) == reversed
  expect lists.joint.all(
    trim => trim.changes.size >= 2 and trim.changes.all(it => reversed.has(it))
  )
  expect lists.teams.sum(list => list.saving) + lists.joint.sum(trim => trim.saving)
    == sketch.size(:latest) - projected.size

  stays = plainly_reached(projected.wiring.references)
  expect not all.any(trim => trim.leaving.any(c => stays.has(c)))
}

test "an entry point belongs to its own team" {
  both = compared("app 1 @Core", "app 1 @Core\nwidget 50 @Home")
  expect changes.between(both).map(change => change.team(both)) == ["Home"]
}
