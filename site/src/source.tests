// Reports, from the Builds screen to the figures.
import test_tabs { BrowserTab, css }
import ./page_helpers {
  compare_both, decided, open_with, paste_over, projected, projection, set_limit,
}
import ./report_cases { first_report, second_report }

with test_tabs

// Each change's title, its charge, and what reversing it would do.
fn figures(tab: BrowserTab) -> List<Text> {
  tab.texts(css(".changes tbody :is(strong, .charge .amount, .saving)"))
}

test "two reports are compared, and a suggestion leaves the bundler alone" {
  tab = open_with(first_report, second_report)
  expect figures(tab) == [
    "src/main.js → src/My Chart.js",
    "+850 B",
    "Saves 850 B",
    "(bundler)",
    "+20 B",
    "Saves 20 B",
  ]
  set_limit(tab, "149")
  tab.click("Suggest a way to fit")
  expect tab.is_visible("No way to fit was found. Try a smaller cut by hand.")

  set_limit(tab, "150")
  tab.click("Suggest a way to fit")
  expect tab.is_visible("Reversed src/main.js → src/My Chart.js.")
  tab.reload()
  expect projected(tab) == "150 B"
  tab.click("Builds")
  expect tab.texts(css(".reading .totals"))
    == ["2 components, 0 references, 130 B", "5 components, 3 references, 1,000 B"]
}

const with_help = `
  {"inputs": {"src/main.js": {"imports": [{"path": "src/help.js", "kind": "KIND"}]},
              "src/help.js": {"imports": []}},
   "outputs": {
     "out/main.js": {"bytes": 130, "entryPoint": "src/main.js",
       "inputs": {"src/main.js": {"bytesInOutput": 100}}},
     "out/help.js": {"bytes": 400, "entryPoint": "src/help.js",
       "inputs": {"src/help.js": {"bytesInOutput": 400}}}}}
  `

test "a piece that's loaded lazily isn't an entry point" {
  tab = open_with(first_report, with_help.replace("KIND", "dynamic-import"))
  expect figures(tab) == ["src/main.js → src/help.js", "+400 B", "Saves 400 B"]

  compare_both(tab, first_report, with_help.replace("KIND", "import-statement"))
  expect tab.texts(css(".shared tbody :is(strong, .charge)")) == ["src/help.js", "+400 B"]
  tab.click("Reverse src/main.js → src/help.js")
  expect projection(tab) == "Projected 530 B · the same as the latest build"
}

const one_copy = `
  {"inputs": {"src/a.js": {"imports": [{"path": "src/util.js", "kind": "import-statement"}]},
              "src/b.js": {"imports": []},
              "src/util.js": {"imports": []}},
   "outputs": {
     "out/a.js": {"bytes": 400, "entryPoint": "src/a.js",
       "inputs": {"src/a.js": {"bytesInOutput": 100}, "src/util.js": {"bytesInOutput": 300}}},
     "out/b.js": {"bytes": 100, "entryPoint": "src/b.js",
       "inputs": {"src/b.js": {"bytesInOutput": 100}}}}}
  `

const two_copies = `
  {"inputs": {"src/a.js": {"imports": [{"path": "src/util.js", "kind": "import-statement"}]},
              "src/b.js": {"imports": [{"path": "src/util.js", "kind": "import-statement"}]},
              "src/util.js": {"imports": []}},
   "outputs": {
     "out/a.js": {"bytes": 400, "entryPoint": "src/a.js",
       "inputs": {"src/a.js": {"bytesInOutput": 100}, "src/util.js": {"bytesInOutput": 300}}},
     "out/b.js": {"bytes": 400, "entryPoint": "src/b.js",
       "inputs": {"src/b.js": {"bytesInOutput": 100}, "src/util.js": {"bytesInOutput": 300}}}}}
  `

test "a second copy of a file is growth in place" {
  tab = open_with(one_copy, two_copies)
  expect tab.texts(css(".balance .figure"))
    == ["500 B", "0 B", "0 B", "+300 B", "0 B", "0 B", "800 B"]
  expect figures(tab)
    == ["src/util.js", "+300 B", "Saves 300 B", "src/b.js → src/util.js", "0 B", "Saves nothing"]
}

test "a bad report is refused in its own words, and the compared builds stay" {
  tab = open_with(first_report, second_report)
  tab.click("Builds")
  rule = "A size is a whole number of bytes, from 0 to 1,000 GB."
  for (text, message) in [
    (Text(second_report[..second_report.size - 1]), "A report must be JSON, but ends too soon."),
    (
      `{"modules": []}`,
      "The report has no “inputs” object. Use the file that esbuild's --metafile writes.",
    ),
    (
      first_report.replace("100", "-1"),
      "“bytesInOutput” of “src/main.js” in “out/main.js” is -1. {rule}",
    ),
    (
      first_report.replace("100", "1.5"),
      "“bytesInOutput” of “src/main.js” in “out/main.js” is 1.5. {rule}",
    ),
    (
      first_report.replace("100", "131"),
      "The files add up to 131 B, which is more than the outputs' 130 B. “out/main.js” is 130 B, and lists 131 B of files.",
    ),
  ] {
    paste_over(tab, "Latest build", text)
    expect tab.texts(css(".reading .danger")) == [message] and tab.is_disabled("Compare")
    expect projected(tab) == "1.0 KB"
  }
}

test "a report's circle is pointed out, without advice that only suits a listing" {
  tab = open_with(
    "app 1",
    `
      {"inputs": {"a": {"imports": [{"path": "b"}]}, "b": {"imports": [{"path": "a"}]}}, "outputs": {}}
      `,
  )
  tab.click("Builds")
  expect tab.texts(css(".reading .warning")) == [
    "a and b refer to each other in a circle that nothing leads into, so they all count as entry points.",
  ]
}

test "a file called “the build” has decisions of its own" {
  tab = open_with(
    `{"inputs": {"the build": {}}, "outputs": {}}`,
    `
      {"inputs": {"the build": {"imports": [{"path": "a"}]}, "a": {}},
       "outputs": {"a": {"bytes": 9, "entryPoint": "a", "inputs": {"a": {"bytesInOutput": 9}}}}}
      `,
  )
  tab.click(css(".changes tr:first-child .reverse"))
  expect tab.count(css(".changes .reverse")) == 2
  expect decided(tab) == 1
}
