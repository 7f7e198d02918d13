import test_tabs { BrowserTab, css, open_tab }
import ./page_helpers { charges, open_with, paste_over, projected, projection, teams }
import ./report_cases { first_report, second_report }
import ./report_sketch { ReportSketch }

test "a digest that's saved and read back gives the report's own build" (sketch: ReportSketch) {
  saved = json.encode(digest_of(sketch.text()))
  :accepted(outline) = json.decode<Digest>(saved) else panic("a sketch is a good report")
  expect outline.build() == report.parse(sketch.text())
}

test "a damaged outline gives no build" {
  whole = Outline { names: ["a", "b"], bytes: [1, 2], references: [(0, 1)], entries: [0] }
  damaged = each(
    Outline { ..whole, names: ["a", "a"] },
    Outline { ..whole, bytes: [1] },
    Outline { ..whole, references: [(0, 2)] },
    Outline { ..whole, references: [(2, 0)] },
    Outline { ..whole, entries: [2] },
  )
  expect whole.build()?.size() == 3 and damaged.build() is none
}

fn padded(text: Str) -> Text { "\{\"unknown\": \"{"x".repeat(100_000)}\", {text[1..]}" }

fn totals(tab: BrowserTab) -> List<Text> { tab.texts(css(".reading .totals")) }

const both_totals: List<Text> = [
  "2 components, 0 references, 130 B",
  "5 components, 3 references, 1,000 B",
]

test "a large report, pasted or opened, outlasts a reload even before it's compared"
    with test_tabs {
  tab = open_tab("/")
  tab.click("Builds")
  tab.paste("Previous build", padded(first_report))
  tab.add_file("meta.json", "application/json", padded(second_report).bytes)
  tab.drop_files("Latest build", ["meta.json"])
  tab.reload()
  tab.click("Go back to them")
  expect totals(tab) == both_totals and tab.value("Previous build") == ""
  expect tab.attribute("Latest build", "placeholder")?.starts_with("A large report was read")
    == true
  tab.click("Compare")
  expect charges(tab) == ["+850 B", "+20 B"]
}

test "what's typed over a large report replaces it on Compare, and Undo brings it back"
    with test_tabs {
  tab = open_with(padded(first_report), padded(second_report))
  tab.click("Builds")
  tab.type("Latest build", "oops")
  tab.type("Latest build", "")
  expect totals(tab) == both_totals and tab.is_disabled("Discard edits")

  tab.type("Latest build", "app 7")
  tab.click("Compare")
  expect projected(tab) == "7 B"
  expect tab.stored(:local, "listings")?.contains("latest_digest") == false
  tab.click("Undo")
  tab.click("Builds")
  expect totals(tab) == both_totals
}

test "a large report that's bad is refused, and one that's replaced can be had back"
    with test_tabs {
  tab = open_tab("/")
  tab.click("Builds")
  tab.paste("Latest build", padded(second_report))
  tab.paste("Latest build", padded(second_report[..second_report.size - 1]))
  expect tab.texts(css(".reading .danger")) == ["A report must be JSON, but ends too soon."]
  expect tab.is_disabled("Compare")
  tab.click("Put them back")
  expect totals(tab)[1] == both_totals[1]
}

fn path_of(file: Int) -> Text {
  "src/features/feature{file % 100}/components/Component{file}.tsx"
}

// Each file imports the next four in a tree, and three earlier ones. All but the last are 100 B.
fn huge_report(last_bytes: Int) -> Text {
  var inputs = List<Text>(), shares = List<Text>()
  for file in 0..10_000 {
    targets = [1, 2, 3, 4].map(n => 4 * file + n) + [file / 2, file / 3, file / 5]
    imports = targets
      .filter(to => to < 10_000)
      .map(to => "\{\"path\": \"{path_of(to)}\", \"kind\": \"import-statement\"}")
    inputs.push("\"{path_of(file)}\": \{\"bytes\": 900, \"imports\": [{imports.join(",\n")}]}")
    shares.push(
      "\"{path_of(file)}\": \{\"bytesInOutput\": {if file == 9999 { last_bytes } else { 100 }}}"
    )
  }

  output = "\"bytes\": {1_000_000 + last_bytes}, \"entryPoint\": \"{path_of(0)}\", \"inputs\": \{{shares.join(",\n")}}"
  "\{\"inputs\": \{{inputs.join(",\n")}}, \"outputs\": \{\"out/main.js\": \{{output}}}}"
}

test "two reports of 10,000 files and 5 MB outlast a reload, with their rules and a decision"
    with test_tabs {
  set_time_limit(3m)
  (previous, latest) = (huge_report(100), huge_report(600))
  expect previous.size > 5_000_000
  written_rules = "/src/ @Platform\n*/feature99/ @Payments"
  tab = open_tab("/")
  tab.click("Builds")
  tab.paste("Previous build", previous)
  tab.paste("Latest build", latest)
  paste_over(tab, "Team rules", written_rules)
  tab.click("Compare")
  tab.click("Reverse {path_of(9999)}")

  tab.reload()
  expect projection(tab) == "Projected 1.00 MB · 500 B less than the latest build"
  expect teams(tab) == ["Payments"]
  tab.click("Builds")
  expect totals(tab).map(line => Text(line.cut_last(' ').0.cut_last(' ').1 else ""))
    == ["1,000,100", "1,000,600"]
  expect tab.texts(css(".teamless")) == List.filled(2, "1 component is left without a team.")
  expect tab.value("Team rules") == written_rules

  // Some browsers have room for only 2.5 million characters.
  expect (tab.stored(:local, "listings") else "").size < 2_500_000
}
