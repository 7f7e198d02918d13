// Makes a build out of a bundler's report. Each file is a component, apart from a package's files,
// which share one.
import ./build { Build, Component }
import ./metafile { BadReport, Input, Metafile, Output }
import ./paths
import ./sizes { Bytes }

// What the outputs have besides their files: the bundler's own runtime, wrappers and comments.
pub const bundler = "(bundler)"

pub fn parse(text: Str) -> Build fails BadReport { build_of(metafile.parse(text)) }

fn component_name(path: Str) -> Text {
  if paths.package_of(path) is some(package) { package.path } else { path }
}

// Each component's name, and the position of each input's component. The bundler comes first.
type Index { names: List<Text>, positions: Map<Text, Size> }
  claim @names.size > 0 and @names[0] == bundler and @names.all_distinct(name => name)
  claim every path, at in @positions { at < @names.size and @names[at] == component_name(path) }

fn Index.new(inputs: [Input]) -> Index {
  claim every path: Text {
    result.positions.has(path) == inputs.any(input => input.path == path)
  }

  var names: List<Text> = [bundler]
  var by_name = Map<Text, Size>(), positions = Map<Text, Size>()
  by_name[bundler] = 0
  for input in inputs {
    name = component_name(input.path)
    if not by_name.has(name) {
      by_name[name] = names.size
      names.push(name)
    }

    positions[input.path] = by_name[name]
  }

  Index { names, positions }
}

pub fn build_of(report: Metafile) -> Build fails BadReport {
  claim if succeeds {
    result.size() == report.outputs.sum(output => Int(output.bytes))
  }

  index = Index(report.inputs)
  Build(index.components(report.outputs), index.references(report.inputs), index.entries(report))
}

fn Index.components(self, outputs: [Output]) -> List<Component> fails BadReport {
  var totals = List.filled(@names.size, 0)
  for output in outputs {
    for share in output.shares {
      totals[@positions.get(share.path) else continue] += share.bytes
    }
  }

  (in_files, in_outputs) = (totals.sum(), outputs.sum(output => Int(output.bytes)))
  if in_files > in_outputs { fail @excess(in_files, in_outputs, outputs) }
  totals[0] += in_outputs - in_files

  var found = List<Component>()
  for at, name in @names {
    bytes = Bytes.of(totals[at]) else fail BadReport {
      message: "“{name}” adds up to {sizes.exact(totals[at])}. A component can be at most 1,000 GB.",
    }

    found.push(Component { name, bytes })
  }

  found
}

fn Index.excess(self, in_files: Int, in_outputs: Int, outputs: [Output]) -> BadReport {
  worst = outputs.max_by(output => @bytes_of_files(output) - output.bytes)
    else panic("only an output gives a file any bytes")
  BadReport {
    message: "The files add up to {sizes.exact(in_files)}, which is more than the outputs' {sizes.exact(in_outputs)}. “{worst.name}” is {sizes.exact(worst.bytes)}, and lists {sizes.exact(@bytes_of_files(worst))} of files.",
  }
}

fn Index.bytes_of_files(self, output: Output) -> Int {
  output.shares.sum(share => if @positions.has(share.path) { Int(share.bytes) } else { 0 })
}

// An import within one component can't keep anything in the app.
fn Index.references(self, inputs: [Input]) -> List<(Size, Size)> {
  var found = Set<(Size, Size)>()
  for input in inputs {
    from = @positions[input.path]
    for imported in input.imports {
      to = @positions.get(imported.path) else continue
      if from != to { found.add((from, to)) }
    }
  }

  found.into_list()
}

// A piece that's loaded lazily is marked as an entry point too, but only its import keeps it.
fn Index.entries(self, report: Metafile) -> List<Size> {
  var lazy = Set<Text>()
  for input in report.inputs {
    for imported in input.imports {
      if imported.is_dynamic { lazy.add(imported.path) }
    }
  }

  var found = Set<Size>.of([0])
  for output in report.outputs {
    if output.entry_point is some(path)
        and not lazy.has(path)
        and @positions.get(path) is some(at) {
      found.add(at)
    }
  }

  found.into_list()
}
