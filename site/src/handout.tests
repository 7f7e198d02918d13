// These tests do what the downloaded lists say, to a plain model of the app that has only names.
import unicode
import ./build { Build }
import ./builders { plan_of, review_of }
import ./plan { Decision }
import ./review { Review }
import ./sketch { Sketch, Slot }
import ./slow_models { plain_entries, plainly_lasting }

const the_build = "the build"

type PlainApp {
  bytes: Map<Text, Int> = Map(),
  teams: Map<Text, Text> = Map(),
  references: Set<(Text, Text)> = Set(),
}

fn plain_app(build: Build, lasting: [Size], new_names: Map<Text, Text>) -> PlainApp {
  names = build.components.map(it => new_names.get(it.name) else it.name)
  var app = PlainApp {}
  for at, component in build.components {
    app.bytes[names[at]] = component.bytes
    if component.team is some(team) { app.teams[names[at]] = team }
  }

  for entry in plain_entries(build, lasting) { app.references.add((the_build, names[entry])) }
  for (from, to) in build.references { app.references.add((names[from], names[to])) }
  app
}

fn PlainApp.shipped(self) -> Set<Text> {
  var found = Set<Text>.of([the_build])
  for _ in 0..@bytes.size {
    for (from, to) in @references {
      if found.has(from) { found.add(to) }
    }
  }

  found
}

fn PlainApp.size(self) -> Int { @shipped().keys().sum(name => @bytes.get(name) else 0) }

// The latest app, with what has gone kept to one side in case it's brought back.
fn PlainApp.with_spares(self, previous: PlainApp) -> PlainApp {
  var app = copy self
  for name, bytes in previous.bytes { _ = app.bytes.get_or_insert(name, bytes) }
  for name, team in previous.teams { _ = app.teams.get_or_insert(name, team) }
  for (from, to) in previous.references {
    if from != the_build and not @bytes.has(from) { app.references.add((from, to)) }
  }

  app
}

// Does one item of a list, and returns the component whose team has to do it.
fn PlainApp.follow(edit self, order: Str, previous: PlainApp) -> Text {
  match order.words().list() {
    ["Stop", "packaging", name] => {
      expect @references.swap_remove((the_build, name))
      name
    }
    ["Package", name, "again"] => {
      expect @references.add((the_build, name))
      name
    }
    ["Remove", "the", "reference", "from", from, "to", to] => {
      expect @references.swap_remove((from, to))
      from
    }
    ["Restore", "the", "reference", "from", from, "to", to] => {
      expect @references.add((from, to))
      from
    }
    ["Take", name, "back", "to", "its", "previous", "size"] => {
      expect @bytes[name] != previous.bytes[name]
      @bytes[name] = previous.bytes[name]
      name
    }
    else => panic("nobody could follow “{order}”")
  }
}

fn PlainApp.with_only_cuts_of(self, after: PlainApp) -> PlainApp {
  PlainApp { ..self, references: @references.intersection(after.references) }
}

fn PlainApp.named_in(self, sentence: Str) -> List<Text> {
  sentence.replace(",", "").words().list().filter(word => @bytes.has(word)).map(word => Text(word))
}

// Whether a sentence beside an item is true of the app, before and after all the work.
fn is_true(sentence: Str, before: PlainApp, after: PlainApp) -> Bool {
  (was, now) = (before.shipped(), after.shipped())
  names = after.named_in(sentence)
  if names.is_empty() and not sentence.starts_with("From ") { return false }

  match sentence.replace(",", "").words().list() {
    ["Drops", ..] => names.all(name => was.has(name) and not now.has(name))
    ["Brings", "back", ..] => names.all(name => now.has(name) and not was.has(name))
    ["Together", "with", ..] => {
      effect = sentence.cut_text(", it ").1 else return false
      is_true(effect.replace("drops", "Drops").replace("brings", "Brings"), before, after)
    }
    ["Not", "needed", "since", name, "leaves", "anyway"] => not now.has(name)
    [name, "is", "in", "the", "latest", "build", "already"] =>
      was.has(name) and before.with_only_cuts_of(after).shipped().has(name)
    ["Needed", "to", "keep", name, "in", "the", "app"] =>
      was.has(name) and now.has(name) and not before.with_only_cuts_of(after).shipped().has(name)
    [name, "stays", "through", ..] => {
      stops = [Text(the_build)] + names[1..]
      stops.last() == name
        and every i in 1..stops.size { after.references.has((stops[i - 1], stops[i])) }
    }
    ["Needed", "for", name, "to", "leave", ..] => was.has(name) and not now.has(name)
    [name, "comes", "back", ..] => now.has(name) and not was.has(name)
    ["From", was_bytes, "B", "to", now_bytes, "B"] => before.bytes.any(
      (name, bytes) => was_bytes.to_int() == bytes and now_bytes.to_int() == after.bytes[name]
    )
    else => false
  }
}

fn first_spelling(team: Str, review: Review) -> Text {
  written = (review.latest.components + review.previous.components).filter_map(it => it.team)
  written.first_where(other => unicode.equals_no_case(other, team)) else team
}

fn expect_true_lists(review: Review, plan: Plan) {
  renames = review.pairing.renames.map(it => it.names(review.previous, review.latest))
  previous = plain_app(review.previous, [], Map.of(renames, it => (it.previous, it.latest)))
  before = plain_app(review.latest, plainly_lasting(review), Map()).with_spares(previous)
  text = whole_text(review.both, plan, 0)

  var after = copy before, team = "", growth = 0, orders = 0
  var sentences = List<Text>(), moved = List<Text>(), hurried = copy before
  for line in text.lines() {
    if line.strip_prefix("## ") is some(heading) { team = heading }
    (item, some(rest)) = line.cut_text(" (") else continue
    (figure, some(note)) = rest.cut_text(" B). ") else panic("an item has a figure and a note")
    bytes = figure.replace(",", "").replace("−", "-").to_int() else panic("it's a number")
    growth += bytes
    if note.starts_with("Drops ") or note.starts_with("Brings back ") {
      names = before.named_in(note.cut('.').0)
      expect bytes.abs() == names.sum(name => before.bytes[name])
      moved.append(names)
    }

    for sentence in "{note} ".split_text(". ") {
      if not sentence.is_empty() { sentences.push(sentence) }
    }

    if item.strip_prefix("- [ ] ") is some(order) {
      owner = after.follow(order, previous)
      expect team == first_spelling(after.teams.get(owner) else "No team", review)
      orders += 1
      looks_needless = note.starts_with("Not needed") or note.ends_with(" already.")
      if not looks_needless { _ = hurried.follow(order, previous) }
    }
  }

  expect orders == plan.decisions.count((_, decision) => decision == :reversed)
  expect after.size() == before.size() + growth

  // Teams that skip whatever looks needless ship the same app.
  expect hurried.shipped() == after.shipped() and hurried.size() == after.size()
  expect text.contains("With all of this done it's {after.size().with_commas()} B.")
  expect sentences.filter(sentence => not is_true(sentence, before, after)) == []
  (was, now) = (before.shipped(), after.shipped())
  expect moved.sorted() == (was.difference(now).keys() + now.difference(was).keys()).sorted()
}

test "doing what the lists say gives the size that they promise, and all that they say is so" (
  sketch: Sketch,
  picks: u64,
) {
  review = sketch.review()
  expect_true_lists(review, plan_of(review, picks))
}

// Each old part hangs from an earlier one. The latest build can move it behind a new wrapper, which
// a sketch seldom does. Four parts and their wrappers are as many as an item names in full.
data Part { parent: Slot, wrapper_parent: Slot?, second_parent: Slot? }

test "the lists are as true when old components have moved behind new ones" (
  parts: [Part; 4],
  picks: u64,
) {
  var previous = "part0 1", latest = "part0 1"
  for at, part in parts {
    name = "part{at + 1}"
    line = "\npart{part.parent % (at + 1)} -> {name}"
    previous.add("\n{name} {100 << at}{line}")
    if part.second_parent is some(it) { previous.add("\npart{it % (at + 1)} -> {name}") }

    latest.add("\n{name} {100 << at}")
    latest.add(
      if part.wrapper_parent is some(it) {
        "\npart{it % (at + 1)} -> shell{at}\nshell{at} {at + 2} -> {name}"
      } else {
        line
      }
    )
  }

  review = review_of(previous, latest)
  expect_true_lists(review, plan_of(review, picks))
}

const direct = "app 1 -> pay\npay 20"
const wrapped = "app 1 -> shell\nshell 300 -> pay\npay 20 -> shell"

fn notes_after_reversing_all(previous: Str, latest: Str) -> List<Text> {
  review = review_of(previous, latest)
  listed = review.changes.filter(change => not change.is_inner(review.both))
  plan = Plan(review, Map.of(listed, change => (change.key(review.both), Decision.reversed)))
  expect_true_lists(review, plan)
  plan.lists.teams
    .flat_map(list => list.trims)
    .map(trim => outcome(trim, review.both, plan))
    .sorted()
}

test "a cut whose saving is counted under another doesn't say that its target stays" {
  expect notes_after_reversing_all(direct, wrapped) == [
    "Drops shell.",
    "Needed for shell to leave, which is counted under app → shell.",
    "Needed to keep pay in the app.",
  ]
}

test "a restored reference whose cost is counted under another doesn't say that its target never left" {
  expect notes_after_reversing_all(wrapped, direct) == [
    "Brings back shell.",
    "pay stays, through app → shell → pay.",
    "shell comes back, which is counted under app → shell.",
  ]
}

test "a cut to an entry point says that the build keeps it" {
  expect notes_after_reversing_all("app 1\nwidget 500", "app 1 -> widget\nwidget 500")
    == ["widget stays, through the build → widget."]
}

// The lists for two cuts that jointly drop a component.
fn markdown_about(name: Str, team: Str) -> Text {
  review =
    review_of("app 1 -> pay\npay 1", "app 1 @{team} -> pay, {name}\npay 1 -> {name}\n{name} 9")
  plan = Plan(review, Map.of(review.changes, it => (it.key(review.both), Decision.reversed)))
  whole_text(review.both, plan, 0)
}

test "a name isn't taken for Markdown" {
  expect markdown_about("pkg/__init__.py", "Core").contains(`Drops pkg/\_\_init\_\_.py.`)
  expect markdown_about("List<Card>", "Core").contains(`Drops List\<Card>.`)
  expect markdown_about("card_scan-2.1", "Core").contains("Drops card_scan-2.1.")
}

// What a reader is shown, or none if any of it could be taken for emphasis, code, a link, a tag, an
// entity or a formula. An underscore inside a word can't.
fn shown_as(markdown: Str) -> Text? {
  var shown = List<u8>(), is_escaped = false
  for at, byte in markdown.bytes {
    if not is_escaped {
      if "*`[<&~$".bytes.has(byte) { return none }
      is_in_word = [at - 1, at + 1].all(
        near => markdown.bytes.get(near) is some('a'..='z' | 'A'..='Z' | '0'..='9')
      )
      if byte == '_' and not is_in_word { return none }
    }

    is_escaped = byte == '\\' and not is_escaped
    if not is_escaped { shown.push(byte) }
  }

  shown.utf8_lossy()
}

const odd_pieces = ["a", "7", "é", "_", "*", "`", "[", "]", "(", "<", ">", "&", "~", "$", "\\", "!"]
type OddPiece = Int where 0 <= it < odd_pieces.size

test "any name and any team read as they were written, wherever the lists have them" (
  pieces: [OddPiece; 5],
) {
  odd = pieces.map(piece => Text(odd_pieces[piece])).join("")
  written = markdown_about(odd, odd).replace("- [ ] ", "- ")
  plain = markdown_about("NAME", "NAME").replace("- [ ] ", "- ")
  expect shown_as(written) == plain.replace("NAME", odd)
}
