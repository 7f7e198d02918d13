// A build as it was pasted: its components, their references, and its entry points.
import graph
import ./sizes { Bytes }

pub data Component { name: Text, bytes: Bytes, team: Text? = none }

// References and entry points are positions in `components`.
pub type Build {
  pub readonly components: List<Component>,
  pub readonly references: List<(Size, Size)>,
  pub readonly declared_entries: List<Size>,
}
  claim is_well_formed(@components, @references, @declared_entries)

// No name is listed twice, and nothing refers to a component that isn't listed.
pub spec fn is_well_formed(
  components: [Component],
  references: [(Size, Size)],
  entries: [Size],
) -> Bool {
  components.all_distinct(component => component.name)
    and (every (from, to) in references { from < components.size and to < components.size })
    and every entry in entries { entry < components.size }
}

pub fn Build.new(
  take components: List<Component>,
  take references: List<(Size, Size)>,
  take declared_entries: List<Size>,
) -> Build {
  proved require is_well_formed(components, references, declared_entries)

  Build { components, references, declared_entries }
}

pub fn Build.with_teams(self, teams: [Text?]) -> Build {
  require teams.size == @components.size

  components =
    List.filled_by(@components.size, at => Component { ..@components[at], team: teams[at] })
  Build { ..self, components }
}

pub fn Build.size(self) -> Int { @components.sum(component => Int(component.bytes)) }

// Everything that's listed is in the build, so whatever nothing else leads to is an entry point
// too, whether or not the listing says so. `lasting` has those that an earlier build handed down.
pub fn Build.entry_points(self, lasting: [Size] = []) -> List<Size> {
  claim every entry in @declared_entries { result.has(entry) }
  claim every entry in lasting { result.has(entry) }

  Set.of(@declared_entries + @undeclared_entries(lasting).flatten() + lasting).into_list()
}

// The circles that have no way in. There's no telling where such a circle starts, so all of its
// members count as entry points, and no cut inside it is ever reported as a saving.
pub fn Build.circles_without_entry(self, lasting: [Size] = []) -> List<List<Size>> {
  @undeclared_entries(lasting).filter(group => group.size > 1)
}

// The groups that nothing outside them leads into. Each is one component or a circle of them.
// A lasting entry point is a way into its circle.
fn Build.undeclared_entries(self, lasting: [Size]) -> List<List<Size>> {
  edges = @references.map(((from, to)) => (Int(from), Int(to)))
  wiring = graph.Graph.from_edges(@components.size, edges)
    else panic("a build's references are between its own components")
  groups = wiring.strongly_connected_components()

  var has_way_in = List.filled(groups.count, false)
  for entry in @declared_entries { has_way_in[groups.labels[entry]] = true }
  for entry in lasting {
    if groups.members(groups.labels[entry]).size > 1 { has_way_in[groups.labels[entry]] = true }
  }

  for (from, to) in @references {
    if groups.labels[from] != groups.labels[to] { has_way_in[groups.labels[to]] = true }
  }

  var found = List<List<Size>>()
  for group in 0..groups.count {
    if not has_way_in[group] { found.push(groups.members(group).map(c => Size(c)).sorted()) }
  }

  found
}
