import ./builders { plan_of }
import ./renames { Corrections }
import ./report_cases { first_report, second_report }
import ./report_sketch { ReportSketch }
import ./review { Review }

fn sizes_in(build: Build) -> List<(Text, Int)> {
  build.components.map(it => (it.name, Int(it.bytes))).sorted()
}

fn references_in(build: Build) -> List<Text> {
  named = build.references.map(
    ((from, to)) => "{build.components[from].name} → {build.components[to].name}"
  )
  named.sorted()
}

fn entries_in(build: Build) -> List<Text> {
  build.declared_entries.map(at => build.components[at].name).sorted()
}

test "a report has a component for each file, one for each package, and one for the rest" {
  build = parse(second_report)
  expect parse(first_report).size() == 130 and build.size() == 1000
  expect sizes_in(build) == [
    ("(bundler)", 50),
    ("node_modules/@viz/core", 600),
    ("node_modules/@viz/core/node_modules/tslib", 50),
    ("src/My Chart.js", 200),
    ("src/main.js", 100),
  ]
  expect references_in(build) == [
    "node_modules/@viz/core → node_modules/@viz/core/node_modules/tslib",
    "src/My Chart.js → node_modules/@viz/core",
    "src/main.js → src/My Chart.js",
  ]
  expect entries_in(build) == ["(bundler)", "src/main.js"]
}

test "the bundler is a component even at 0 B" {
  expect sizes_in(parse(first_report.replace("130", "100")))
    == [("(bundler)", 0), ("src/main.js", 100)]
  expect sizes_in(parse(`{"inputs": {}, "outputs": {}}`)) == [("(bundler)", 0)]
}

test "a file that has the bundler's name is counted with it" {
  expect sizes_in(parse(first_report.replace("src/main.js", bundler))) == [("(bundler)", 130)]
}

fn with_two_outputs(first: Int, second: Int, share: Int) -> Text {
  output =
    `{"bytes": TOTAL, "inputs": {"a.js": {"bytesInOutput": SHARE}}}`.replace("SHARE", "{share}")
  outputs = "\"x.js\": {output.replace("TOTAL", "{first}")}, \"y.js\": {output.replace("TOTAL", "{second}")}"
  "\{\"inputs\": \{\"a.js\": \{}}, \"outputs\": \{{outputs}}}"
}

test "files can't exceed the outputs' total, though they can exceed one output" {
  expect parse(with_two_outputs(150, 50, 100)).size() == 200
  expect parse(with_two_outputs(150, 49, 100)) fails BadReport {
    message: "The files add up to 200 B, which is more than the outputs' 199 B. “y.js” is 49 B, and lists 100 B of files.",
  }
}

test "a component can't add up to more than 1,000 GB" {
  most = sizes.max_bytes
  expect parse(with_two_outputs(most, most, most / 2)).size() == 2 * most
  expect parse(with_two_outputs(most, most, most / 2 + 1)) fails BadReport {
    message: "“a.js” adds up to 1,000,000,000,002 B. A component can be at most 1,000 GB.",
  }

  expect parse(with_two_outputs(most, 1, 0)) fails BadReport {
    message: "“(bundler)” adds up to 1,000,000,000,001 B. A component can be at most 1,000 GB.",
  }
}

test "a report reads back as all that was written in it" (sketch: ReportSketch) {
  build = parse(sketch.text())
  files = sketch.files()
  shares = sketch.real_outputs().flat_map(it => it.shares.list()).filter(it => files.has(it.0))
  names = Set.of(files.map(file => Text(file.component))).keys()
  weighed =
    names.map(name => (name, shares.filter(it => it.0.component == name).sum(it => Int(it.1))))
  rest = sketch.size() - weighed.sum(it => it.1)
  expect sizes_in(build) == (weighed + [("(bundler)", rest)]).sorted()

  between = sketch.real_imports().filter(it => it.from.component != it.to.component)
  expect references_in(build)
    == Set.of(between.map(it => "{it.from.component} → {it.to.component}")).keys().sorted()
  expect entries_in(build)
    == Set.of(sketch.entry_files().map(it => Text(it.component)) + ["(bundler)"]).keys().sorted()
}

test "no list drops a file that the imports which are left still reach" (
  previous: ReportSketch,
  latest: ReportSketch,
  picks: u64,
) {
  review = Review(parse(previous.text()), parse(latest.text()), Corrections {})
  expect review.lines.sum(line => line.bytes) == latest.size() - previous.size()

  plan = plan_of(review, picks)
  cuts = plan.reversed.keys().filter(it => it is :added(_)).map(it => it.title(review.both))
  var reached =
    Set.of(latest.entry_files().filter(file => not cuts.has("the build → {file.component}")))
  for _ in latest.files() {
    for it in latest.real_imports() {
      is_cut = cuts.has("{it.from.component} → {it.to.component}")
      if reached.has(it.from) and not is_cut { reached.add(it.to) }
    }
  }

  trims = plan.lists.teams.flat_map(list => list.trims) + plan.lists.joint
  dropped = trims.flat_map(trim => trim.leaving).map(c => Text(review.both.name(c)))
  expect not reached.keys().any(file => dropped.has(Text(file.component)))
}
