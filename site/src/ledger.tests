import ./builders { compared }
import ./changes { Change }
import ./comparison { Comparison }
import ./sketch { Sketch }
import ./slow_models { plain_holders, plainly_reached }

fn describe(both: Comparison, line: Line) -> Text {
  cause = match line.cause {
    :added(hold) => "added {hold.references().map(it => both.describe(it)).join(" and ")}"
    :removed(hold) => "removed {hold.references().map(it => both.describe(it)).join(" and ")}"
    :resized(_) => "resized"
  }

  "{line.bytes} {cause}: {line.components.map(c => Text(both.name(c))).join(", ")}"
}

fn lines_for(previous: Str, latest: Str) -> List<Text> {
  both = compared(previous, latest)
  explain(both.previous, both.latest).map(line => describe(both, line))
}

test "each kind of change gets its own line" {
  previous = "app 5 -> pay, ads\npay 10\nads 70000 -> tracker\ntracker 600000"
  latest = "app 5 -> pay, chat\npay 12 -> scan\nchat 100 -> video\nscan 2000 -> video\nvideo 30000"
  expect lines_for(previous, latest) == [
    "30000 added app → chat and pay → scan: video",
    "2000 added pay → scan: scan",
    "100 added app → chat: chat",
    "2 resized: pay",
    "-670000 removed app → ads: ads, tracker",
  ]
}

test "identical builds have no lines" {
  expect lines_for("app 5 -> pay\npay 10", "pay 10\napp 5 -> pay") == []
}

test "a circle is charged to its one way in, or shared by its two" {
  previous = "app 1 -> home\nhome 2"
  latest = "app 1 -> home, chat\nhome 2\nchat 100 -> emoji\nemoji 3000 -> chat, app\nentry: app"
  expect lines_for(previous, latest) == ["3100 added app → chat: chat, emoji"]
  expect lines_for(previous, "{latest}\nhome -> emoji")
    == ["3100 added app → chat and home → emoji: chat, emoji"]
}

test "a new wrapper isn't blamed for what it wraps, nor for what that has pulled in" {
  previous = "app 1 -> pay\npay 5000"
  latest = "app 1 -> shell\nshell 20 -> pay\npay 5000 -> scan\nscan 300"
  expect lines_for(previous, latest)
    == ["300 added pay → scan: scan", "20 added app → shell: shell"]
}

test "a component that's packaged with no reference to it is charged to the build" {
  expect lines_for("app 1", "app 1\nstray 900") == ["900 added the build → stray: stray"]
}

test "the lines add up to the difference between what was pasted" (sketch: Sketch) {
  both = sketch.compared()
  total = explain(both.previous, both.latest).sum(line => line.bytes)
  expect total == sketch.size(:latest) - sketch.size(:previous)
}

test "shared baggage has several holders, and goes when they're all cut" (sketch: Sketch) {
  both = sketch.compared()
  for line in explain(both.previous, both.latest) {
    :added(hold) = line.cause else continue
    doors = hold.references()
    if hold is :shared(_) { expect doors.size >= 2 }
    expect not doors.any(door => both.previous.wiring.references.has(door))

    stays = plainly_reached(both.latest.wiring.references.filter(it => not doors.has(it)))
    expect not line.components.any(c => stays.has(c))
  }
}

test "each changed component is on just one line, which is the one that a slow model gives" (
  sketch: Sketch,
) {
  both = sketch.compared()
  (before, after) = (both.previous, both.latest)
  lines = explain(before, after)
  for c in 0..both.labels.size {
    found = lines.filter(line => line.components.has(c)).map(line => changes.behind(line.cause))
    if both.is_in_both(c) {
      expect found.flatten() == [Change.resized(c)].filter(_ => before.bytes[c] != after.bytes[c])
    } else if after.is_shipped[c] {
      expect found == [plain_holders(after, before, c).map(it => Change.added(it))]
    } else {
      expect found == [plain_holders(before, after, c).map(it => Change.removed(it))]
    }
  }
}
