import ./sketch { Presence, Sketch }
import ./slow_models { plain_entries }

fn problems_in(text: Str) -> List<Text> {
  _ = parse(text) catch refusal { return refusal.problems.map(it => "{it.line}: {it.message}") }
  []
}

test "a listing has components, teams and references, in any order" {
  build = parse("""
    # Version 4.2
    app -> @acme/c#-kit
    app  1.5 MB  @Core Platform -> pay, pay app  # The same reference twice, and one to itself.

    pay\t2,048\t@Payments → @acme/c#-kit
    @acme/c#-kit 3KB
    """)
  expect build.components == [
    Component { name: "app", bytes: 1_500_000, team: "Core Platform" },
    Component { name: "pay", bytes: 2048, team: "Payments" },
    Component { name: "@acme/c#-kit", bytes: 3000 },
  ]
  expect build.references == [(0, 2), (0, 1), (1, 2)]
  expect build.size() == 1_505_048
}

test "a file from Windows is read" {
  build = parse("\u{feff}app 1\u{a0}KB -> pay\r\npay 2 KB @Payments\r\n")
  expect build.components.map(it => it.name) == ["app", "pay"]
  expect build.components[1].team == "Payments" and build.size() == 3000
}

test "every problem is reported on its own line" {
  expect problems_in("app 1 KB -> pay, lost\npay 2 KB Payments\napp 3 KB\nbare\n-> app\nentry: x")
    == [
      "1: “lost” has no line that gives its size.",
      "2: “2 KB Payments” isn't a size. Write one such as 120 KB, and an @ before a team.",
      "3: “app” is listed twice.",
      "4: “bare” needs a size after a space, as in “bare 120 KB”.",
      "5: Put a component's name before the arrow.",
      "6: “x” has no line that gives its size.",
    ]
  expect problems_in(" \n# Nothing\n") == ["1: List at least one component, as in “app 120 KB”."]
}

test "whatever nothing refers to is an entry point" {
  build = parse("app 1 -> lib\nlib 1\nwidget 1 -> lib")
  expect build.entry_points().sorted() == [0, 2]
  expect build.circles_without_entry().is_empty()
}

test "all of a circle that nothing refers to is kept, unless its entry point is named" {
  circle = "app 1 -> home\nhome 1 -> app, lib\nlib 1"
  expect parse(circle).entry_points() == [0, 1]
  expect parse(circle).circles_without_entry() == [[0, 1]]
  expect parse("{circle}\nentry: app").entry_points() == [0]
  expect parse("{circle}\nentry: app").circles_without_entry().is_empty()
}

test "an entry line declares each of its names" {
  entries = each("entry: app, widget", "entry: app widget", "entry: app\nentry: widget, app")
  expect parse("app 1 -> widget\nwidget 1\n{entries}").declared_entries == [0, 1]
  expect problems_in("app 1\nentry: app, lost") == ["2: “lost” has no line that gives its size."]
}

test "any text is either read or refused with a reason" (text: Text) {
  build = parse(each("", "app 1 KB @") + text) catch refusal {
    expect not refusal.problems.is_empty()
    return
  }

  expect not build.entry_points().is_empty()
}

test "a listing reads back as all that was written in it" (sketch: Sketch) {
  side = each(Presence.previous, :latest)
  build = parse(sketch.listing(side))
  slots = sketch.slots(side)
  expect build.components.map(it => (it.name, Int(it.bytes), it.team)) == slots.map(
    slot => (sketch.name(slot, side), sketch.bytes(slot, side), sketch.team(slot, side))
  )

  written = slots.flat_map(from => sketch.targets(from, side).map(to => (from, to)))
  expect build.references.map(((from, to)) => (slots[from], slots[to])).sorted()
    == Set.of(written.filter(((from, to)) => from != to)).keys().sorted()
  expect build.declared_entries.map(entry => slots[entry])
    == Set.of(sketch.declared_entries(side)).keys()
}

test "the entry points are the ones that a slow model gives" (sketch: Sketch) {
  build = parse(sketch.listing(:latest))
  expect build.entry_points().sorted() == plain_entries(build, [])
}
