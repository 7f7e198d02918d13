// Reads the JSON of an esbuild metafile, and keeps just the fields that the page uses.
import json { Node }
import ./sizes { Bytes, max_bytes }

pub data Metafile { inputs: List<Input>, outputs: List<Output> }

// An external import isn't among `imports`.
pub data Input { path: Text, imports: List<Import> }
pub data Import { path: Text, is_dynamic: Bool }

// A source map isn't among a metafile's outputs.
pub data Output { name: Text, bytes: Bytes, entry_point: Text?, shares: List<Share> }
pub data Share { path: Text, bytes: Bytes }

// The message says what's wrong, and where.
pub data BadReport { message: Text }

// An output can list a stylesheet twice, once for each way that it's imported.
const options = json.Options { allow_duplicates: true, keep_deeper_raw: true }

pub fn is_report(text: Str) -> Bool { without_mark(text).trim().starts_with("\{") }

fn without_mark(text: Str) -> Str { text.strip_prefix("\u{feff}") else text }

pub fn parse(text: Str) -> Metafile fails BadReport {
  document = json.parse_with(without_mark(text), options) catch error {
    fail BadReport { message: "A report {error.reason}." }
  }

  var inputs = List<Input>()
  for member in section(document.at("inputs"), "inputs") {
    inputs.push(read_input(member.name, member.value))
  }

  // A name is one file, however often it's listed.
  var outputs = Map<Text, Output>()
  for member in section(document.at("outputs"), "outputs") {
    if not member.name.ends_with(".map") {
      outputs[member.name] = read_output(member.name, member.value)
    }
  }

  Metafile { inputs, outputs: outputs.values() }
}

fn section(node: Node, name: Str) -> json.Members {
  node.as_object() else fail BadReport {
    message: "The report has no “{name}” object. Use the file that esbuild's --metafile writes.",
  }
}

fn read_input(path: Str, node: Node) -> Input {
  if node.as_object() is none { fail mistyped("The input “{path}”", "an object") }

  var imports = List<Import>()
  listed = node.at("imports")
  if not listed.has_value() { return Input { path, imports } }
  for item in listed.as_list() else fail mistyped("“imports” of “{path}”", "a list") {
    if item.at("external").as_bool() == true { continue }
    target = item.at("path").as_text() else fail mistyped("An import's “path” in “{path}”", "text")
    imports.push(Import { path: target, is_dynamic: item.at("kind").as_text() == "dynamic-import" })
  }

  Input { path, imports }
}

fn read_output(name: Str, node: Node) -> Output {
  bytes = size_in(node.at("bytes")) else fail bad_size("“bytes” of “{name}”", node.at("bytes"))
  entry_point = node.at("entryPoint").opt_text() catch _ {
    fail mistyped("“entryPoint” of “{name}”", "text")
  }

  var shares = List<Share>()
  listed = node.at("inputs")
  if not listed.has_value() { return Output { name, bytes, entry_point, shares } }
  for member in listed.as_object() else fail mistyped("“inputs” of “{name}”", "an object") {
    size = member.value.at("bytesInOutput")
    shares.push(Share {
      path: member.name,
      bytes: size_in(size)
        else fail bad_size("“bytesInOutput” of “{member.name}” in “{name}”", size),
    })
  }

  Output { name, bytes, entry_point, shares }
}

// 1.0 and 1e3 are whole numbers too.
fn size_in(node: Node) -> Bytes? {
  if node.value() is not :number(_) { return none }
  Bytes.of(node.decimal(0, max_bytes, 0) catch _ { return none })
}

fn bad_size(field: Str, node: Node) -> BadReport {
  found: Text = match node.value() {
    :number(written) => written
    :missing => "missing"
    else => "not a number"
  }

  BadReport {
    message: "{field} is {found}. A size is a whole number of bytes, from 0 to 1,000 GB.",
  }
}

fn mistyped(field: Str, wanted: Str) -> BadReport {
  BadReport { message: "{field} has to be {wanted}." }
}
