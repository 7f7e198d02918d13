// A random report, which knows what it wrote, so that tests needn't take the page's word for it.
import json

// The last path is never an input.
pub table Source | path: Str                         | component: Str {
  main           | "src/main.js"                     | "src/main.js"
  admin          | "src/admin.js"                    | "src/admin.js"
  chart          | "src/My Chart.js"                 | "src/My Chart.js"
  help           | "src/help/index.js"               | "src/help/index.js"
  qs             | "node_modules/qs/index.js"        | "node_modules/qs"
  parser         | "node_modules/qs/lib/parse.js"    | "node_modules/qs"
  viz            | "node_modules/@viz/core/index.js" | "node_modules/@viz/core"
  inner          | "node_modules/@viz/core/node_modules/qs/index.js" | "node_modules/@viz/core/node_modules/qs"
  absent         | "fs"                              | "(bundler)"
}

pub type Kind = plain | dynamic | external
pub data SketchedImport { from: Source, to: Source, kind: Kind }

pub data SketchedOutput { is_map: Bool, entry_point: Source?, shares: [(Source, u16); 4], rest: u8 }

pub data ReportSketch {
  left_out: [Source; 2],
  imports: [SketchedImport; 14],
  outputs: [SketchedOutput; 3],
}

pub fn ReportSketch.files(self) -> List<Source> {
  Source.all.filter(file => file != :absent and not @left_out.has(file))
}

// The imports that lead from one input to another.
pub fn ReportSketch.real_imports(self) -> List<SketchedImport> {
  @imports.filter(it => it.kind != :external and @files().has(it.from) and @files().has(it.to))
}

pub fn ReportSketch.real_outputs(self) -> List<SketchedOutput> {
  @outputs.filter(output => not output.is_map)
}

pub fn SketchedOutput.bytes(self) -> Int { @shares.sum(share => Int(share.1)) + @rest }

pub fn ReportSketch.size(self) -> Int { @real_outputs().sum(output => output.bytes()) }

pub fn ReportSketch.entry_files(self) -> List<Source> {
  marked = @real_outputs().filter_map(output => output.entry_point)
  lazy = @real_imports().filter(it => it.kind == :dynamic).map(it => it.to)
  marked.filter(file => @files().has(file) and not lazy.has(file))
}

fn object_of(members: [(Text, Text)]) -> Text {
  "\{" + members.map(((name, value)) => "{json.quote(name)}: {value}").join(", ") + "}"
}

fn SketchedImport.text(self) -> Text {
  kind = if @kind == :dynamic { "dynamic-import" } else { "import-statement" }
  json.fill(`{"path": ?, "kind": ?, "external": ?}`, Text(@to.path), Text(kind), @kind == :external)
}

fn SketchedOutput.text(self) -> Text {
  shares = @shares.map(((file, bytes)) => (Text(file.path), "\{\"bytesInOutput\": {bytes}}"))
  var members: List<(Text, Text)> = [("bytes", "{@bytes()}"), ("inputs", object_of(shares))]
  if @entry_point is some(file) { members.push(("entryPoint", json.quote(file.path))) }
  object_of(members)
}

pub fn ReportSketch.text(self) -> Text {
  inputs = @files().map(file => {
    imports = @imports.filter(it => it.from == file).map(it => it.text())
    (Text(file.path), "\{\"bytes\": 7, \"imports\": [{imports.join(", ")}]}")
  })

  var outputs = List<(Text, Text)>()
  for at, output in @outputs {
    outputs.push(("out/{at}.js{if output.is_map { ".map" } else { "" }}", output.text()))
  }

  object_of([("inputs", object_of(inputs)), ("outputs", object_of(outputs))])
}
