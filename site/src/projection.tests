import ./builders { compared, named }
import ./keepers { Keepers }
import ./sketch { Sketch, Slot }
import ./slow_models { plainly_reached }

const previous = "app 5 -> pay, ads\npay 10\nads 70000 -> tracker\ntracker 600000"

const latest =
  "app 5 -> pay, chat\npay 12 -> scan\nchat 100 -> video\nscan 2000 -> video\nvideo 30000"

fn size_after(keys: [Str]) -> Int {
  both = compared(previous, latest)
  project(both, named(both, keys)).size
}

test "the changes are the new and removed references, and the new sizes" {
  both = compared(previous, latest)
  expect changes.between(both).map(change => change.key(both)) == [
    "added app → chat", "added pay → scan", "added chat → video", "added scan → video",
    "removed app → ads", "resized pay",
  ]
}

test "shared baggage only goes with the last of its holders" {
  expect size_after([]) == 32_117
  expect size_after(["added app → chat"]) == 32_017
  expect size_after(["added pay → scan"]) == 30_117
  expect size_after(["added app → chat", "added pay → scan"]) == 17
  expect size_after(["added app → chat", "added scan → video"]) == 2017
}

test "reversing a removal brings back all that it took, and reversing a resize the old size" {
  expect size_after(["removed app → ads"]) == 702_117
  expect size_after(["resized pay"]) == 32_115
}

test "a saving depends on what's already reversed" {
  both = compared(previous, latest)
  scan = named(both, ["added pay → scan"]).key_at(0)
  expect saving_from(both, Set(), both.latest, scan) == 2000
  chat = named(both, ["added app → chat"])
  expect saving_from(both, chat, project(both, chat), scan) == 32_000
}

test "reversing nothing gives the latest build, and reversing everything the previous one" (
  sketch: Sketch,
) {
  both = sketch.compared()
  expect project(both, Set()).size == sketch.size(:latest)
  undone = project(both, Set.of(changes.between(both)))
  expect undone.size == sketch.size(:previous) and undone.is_shipped == both.previous.is_shipped
}

test "cutting a new reference saves just what a plain search no longer finds" (sketch: Sketch) {
  both = sketch.compared()
  for change in changes.between(both) {
    :added(cut) = change else continue
    stays = plainly_reached(both.latest.wiring.references.filter(reference => reference != cut))
    saving = sketch.size(:latest) - stays.keys().sum(c => Int(both.latest.bytes[c]))
    expect saving_from(both, Set(), both.latest, change) == saving
    expect Keepers(both.latest).bytes_kept_alone(cut) == saving
  }
}

test "a cut saves nothing of an entry point that stays" {
  both = compared("app 1\nwidget 500", "app 1 -> widget\nwidget 500\nentry: app, widget")
  cut = named(both, ["added app → widget"]).key_at(0)
  expect saving_from(both, Set(), both.latest, cut) == 0
}

test "a new reference to what the build already packaged saves none of it" {
  both = compared("app 1\nwidget 500", "app 1 -> widget\nwidget 500")
  expect project(both, named(both, ["added app → widget"])).size == 501

  with_watch = compared("app 900 -> pay\npay 80", "app 900 -> pay\npay 80\nwatch 1 -> app")
  expect project(with_watch, named(with_watch, ["added the build → watch"])).size == 980
}

// This asks the page for no entry points, so it doesn't share a mistake in finding them.
test "cutting references that brought nothing into the app saves nothing" (
  sketch: Sketch,
  more: List<(Slot, Slot)>,
) {
  slots = sketch.slots(:previous)
  lines = more
    .filter(((from, to)) => slots.has(from) and slots.has(to))
    .map(((from, to)) => "{sketch.name(from, :previous)} -> {sketch.name(to, :previous)}")
  before = sketch.listing(:previous)
  both = compared(before, "{before}\n{lines.join("\n")}")
  cuts = changes.between(both).filter(change => change is :added(_))
  expect project(both, Set.of(cuts)).size == sketch.size(:previous)
}

test "a cut can save what's no longer declared as an entry point" {
  both = compared("app 1\nwidget 500\nentry: widget", "app 1 -> widget\nwidget 500")
  expect project(both, named(both, ["added app → widget"])).size == 1
}
