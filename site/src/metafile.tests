import ./report_cases { first_report, second_report }

fn refusal_of(text: Str) -> Text {
  _ = parse(text) catch refusal { return refusal.message }
  "read"
}

test "a report is text that starts with a brace" {
  expect is_report(each("", " \n", "\u{feff}") + first_report)
  expect not is_report(each("", "app 1", "# \{\napp 1", "[]"))
}

test "external imports, source maps and unknown fields are left out" {
  read = parse("\u{feff}{second_report}")
  expect read.inputs.size == 5
    and read.inputs[0] == Input {
      path: "src/main.js",
      imports: [Import { path: "src/My Chart.js", is_dynamic: false }],
    }

  expect read.outputs.map(it => (it.name, Int(it.bytes), it.entry_point, it.shares.size))
    == [("out/main.js", 1000, "src/main.js", 4)]
  expect parse(`{"inputs": {"a": {"bytes": -1}}, "outputs": {"a.map": {"bytes": -1}}, "more": 7}`)
    == Metafile { inputs: [Input { path: "a", imports: [] }], outputs: [] }
}

test "broken JSON is refused, with where it breaks" {
  expect refusal_of("\{\"inputs\": \{},\n \"outputs\": ?}")
    == "A report must be JSON, but has a syntax error at line 2, column 13."
  expect refusal_of(second_report[..second_report.size - 1])
    == "A report must be JSON, but ends too soon."
}

test "a report needs its inputs and its outputs" {
  advice = "Use the file that esbuild's --metafile writes."
  expect refusal_of(each(`{"modules": []}`, `{"inputs": [], "outputs": {}}`))
    == "The report has no “inputs” object. {advice}"
  expect refusal_of(`{"inputs": {}}`) == "The report has no “outputs” object. {advice}"
}

test "a size is a whole number, from 0 to 1,000 GB" {
  rule = "A size is a whole number of bytes, from 0 to 1,000 GB."
  (written, found) = each(
    ("-1", "-1"),
    ("1.5", "1.5"),
    ("1000000000001", "1000000000001"),
    ("1e99", "1e99"),
    (`"100"`, "not a number"),
    ("null", "not a number"),
  )
  expect refusal_of(first_report.replace("100", written))
    == "“bytesInOutput” of “src/main.js” in “out/main.js” is {found}. {rule}"
  expect refusal_of(first_report.replace("130", written))
    == "“bytes” of “out/main.js” is {found}. {rule}"
  expect refusal_of(`{"inputs": {}, "outputs": {"a.js": {}}}`)
    == "“bytes” of “a.js” is missing. {rule}"
  expect parse(first_report.replace("130", "1.0e12")).outputs[0].bytes == max_bytes
}

// To skip an import that can't be read would be to claim a saving for what it keeps.
test "a field of the wrong type is refused, and not skipped" {
  expect refusal_of(first_report.replace("[]", "7"))
    == "“imports” of “src/main.js” has to be a list."
  expect refusal_of(first_report.replace("[]", `["a.js"]`))
    == "An import's “path” in “src/main.js” has to be text."
  expect refusal_of(`{"inputs": {"a": 7}}`) == "The input “a” has to be an object."
  expect refusal_of(`{"inputs": {}, "outputs": {"a": {"bytes": 1, "inputs": []}}}`)
    == "“inputs” of “a” has to be an object."
  expect refusal_of(`{"inputs": {}, "outputs": {"a": {"bytes": 1, "entryPoint": 7}}}`)
    == "“entryPoint” of “a” has to be text."
}

test "a damaged report is either read or refused with a reason" (at: u16, text: Text) {
  cut = Int(at) % second_report.size
  expect refusal_of(second_report[..cut] + text + each("", second_report[cut..])) != ""
}
