// Makes a build out of a bundler's report. Each file is a component, apart from a package's files,
// which share one.
import ./build { Build, Component }
import ./metafile { BadReport, Import, Input, Metafile, Output }
import ./paths
import ./sizes { Bytes }

// What the outputs have besides their files: the bundler's own runtime, wrappers and comments.
pub const bundler = "(bundler)"

pub fn parse(text: Str) -> Build fails BadReport { build_of(metafile.parse(text)) }

fn component_name(path: Str) -> Text {
  if paths.package_of(path) is some(package) { package.path } else { path }
}

// Each component's name, and the position of each input's component. The bundler comes first.
type Index { names: List<Text>, positions: Map<Text, Size> }
  claim @names.size > 0 and @names[0] == bundler and @names.all_distinct(name => name)
  claim every path, at in @positions { at < @names.size and @names[at] == component_name(path) }

fn Index.new(inputs: [Input]) -> Index {
  claim every path: Text { result.positions.has(path) == is_input(path, inputs) }

  var names: List<Text> = [bundler]
  var by_name = Map<Text, Size>(), positions = Map<Text, Size>()
  by_name[bundler] = 0
  for done, input in inputs {
    invariant names.size > 0 and names[0] == bundler
    invariant every at, name in names { by_name.get(name) == at }
    invariant every name, at in by_name { at < names.size and names[at] == name }
    invariant every path, at in positions { at < names.size and names[at] == component_name(path) }
    invariant every path: Text { positions.has(path) == is_input(path, inputs[..done]) }

    name = component_name(input.path)
    if not by_name.has(name) {
      by_name[name] = names.size
      names.push(name)
    }

    positions[input.path] = by_name[name]
  }

  Index { names, positions }
}

spec fn is_input(path: Text, inputs: [Input]) -> Bool { inputs.any(input => input.path == path) }

spec fn is_lazy(path: Text, inputs: [Input]) -> Bool {
  any input in inputs {
    any imported in input.imports { imported.is_dynamic and imported.path == path }
  }
}

spec fn refers(build: Build, from: Text, to: Text) -> Bool {
  any (source, target) in build.references {
    build.components[source].name == from and build.components[target].name == to
  }
}

spec fn declares(build: Build, name: Text) -> Bool {
  any entry in build.declared_entries { build.components[entry].name == name }
}

pub fn build_of(report: Metafile) -> Build fails BadReport {
  claim if succeeds {
    result.size() == report.outputs.sum(output => Int(output.bytes))
  }

  // No import and no entry point is lost, so no cut can drop a file that they still reach.
  claim if succeeds {
    every input in report.inputs {
      every imported in input.imports {
        (from, to) = (component_name(input.path), component_name(imported.path))
        from == to or not is_input(imported.path, report.inputs) or refers(result, from, to)
      }
    }
  }

  claim if succeeds {
    declares(result, bundler) and every output in report.outputs {
      if output.entry_point is some(path) and is_input(path, report.inputs) {
        is_lazy(path, report.inputs) or declares(result, component_name(path))
      }
    }
  }

  index = Index(report.inputs)
  Build(index.components(report.outputs), index.references(report.inputs), index.entries(report))
}

fn Index.components(self, outputs: [Output]) -> List<Component> fails BadReport {
  claim if succeeds {
    result.size == @names.size and every at, component in result { component.name == @names[at] }
  }

  claim if succeeds {
    result.sum(component => Int(component.bytes)) == outputs.sum(output => Int(output.bytes))
  }

  var totals = List.filled(@names.size, 0)
  for output in outputs {
    for share in output.shares {
      totals[@positions.get(share.path) else continue] += share.bytes
    }
  }

  (in_files, in_outputs) = (totals.sum(), outputs.sum(output => Int(output.bytes)))
  if in_files > in_outputs { fail @excess(in_files, in_outputs, outputs) }
  totals[0] += in_outputs - in_files

  var found = List<Component>()
  for at, name in @names {
    invariant found.size == at and found.sum(it => Int(it.bytes)) == totals[..at].sum()

    bytes = Bytes.of(totals[at]) else fail BadReport {
      message: "“{name}” adds up to {sizes.exact(totals[at])}. A component can be at most 1,000 GB.",
    }

    found.push(Component { name, bytes })
  }

  found
}

fn Index.excess(self, in_files: Int, in_outputs: Int, outputs: [Output]) -> BadReport {
  worst = outputs.max_by(output => @bytes_of_files(output) - output.bytes)
    else panic("only an output gives a file any bytes")
  BadReport {
    message: "The files add up to {sizes.exact(in_files)}, which is more than the outputs' {sizes.exact(in_outputs)}. “{worst.name}” is {sizes.exact(worst.bytes)}, and lists {sizes.exact(@bytes_of_files(worst))} of files.",
  }
}

fn Index.bytes_of_files(self, output: Output) -> Int {
  output.shares.sum(share => if @positions.has(share.path) { Int(share.bytes) } else { 0 })
}

// An import within one component can't keep anything in the app.
fn Index.references(self, inputs: [Input]) -> List<(Size, Size)> {
  claim every (from, to) in result { from < @names.size and to < @names.size }
  claim every input in inputs { @has_imports(result, input.path, input.imports) }

  var found = Set<(Size, Size)>()
  for done, input in inputs {
    from = @positions[input.path]
    for at, imported in input.imports {
      invariant every it in inputs[..done] { @has_imports(found.keys(), it.path, it.imports) }
      invariant @has_imports(found.keys(), input.path, input.imports[..at])

      to = @positions.get(imported.path) else continue
      if from != to { found.add((from, to)) }
    }
  }

  found.into_list()
}

spec fn Index.has_imports(self, found: [(Size, Size)], path: Text, imports: [Import]) -> Bool {
  every imported in imports {
    if @positions.get(path) is some(from) and @positions.get(imported.path) is some(to) {
      from == to or found.has((from, to))
    }
  }
}

// A piece that's loaded lazily is marked as an entry point too, but only its import keeps it.
fn Index.entries(self, report: Metafile) -> List<Size> {
  claim result.has(0) and every entry in result { entry < @names.size }
  claim every output in report.outputs {
    if output.entry_point is some(path) and @positions.get(path) is some(at) {
      is_lazy(path, report.inputs) or result.has(at)
    }
  }

  var lazy = Set<Text>()
  for input in report.inputs {
    invariant every path in lazy { is_lazy(path, report.inputs) }

    for imported in input.imports {
      if imported.is_dynamic { lazy.add(imported.path) }
    }
  }

  var found = Set<Size>.of([0])
  for done, output in report.outputs {
    invariant every it in report.outputs[..done] {
      if it.entry_point is some(path) and @positions.get(path) is some(at) {
        lazy.has(path) or found.has(at)
      }
    }

    if output.entry_point is some(path)
        and not lazy.has(path)
        and @positions.get(path) is some(at) {
      found.add(at)
    }
  }

  found.into_list()
}
