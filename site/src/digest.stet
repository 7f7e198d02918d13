// What's kept of a large report in place of its text. A browser saves about 5 MB for a site, and a
// field with that much in it is too slow to use.
import json { Json }
import ./build { Build, Component }
import ./report
import ./sizes { Bytes }

pub type Digest = accepted(Outline) | refused(Text)
pub Digest is Json

// A build with no teams, in a form that takes little room as JSON.
pub type Outline {
  names: List<Text>,
  bytes: List<Bytes>,
  references: List<(Size, Size)>,
  entries: List<Size>,
}

pub Outline is Json

pub fn digest_of(text: Str) -> Digest {
  :accepted(Outline(report.parse(text) catch refusal { return :refused(refusal.message) }))
}

fn Outline.new(build: Build) -> Outline {
  Outline {
    names: build.components.map(it => it.name),
    bytes: build.components.map(it => it.bytes),
    references: build.references,
    entries: build.declared_entries,
  }
}

pub proof fn loses_nothing(build: Build) {
  require every component in build.components { component.team is none }
  claim Outline(build).build() == build
}

// It's none only if what was saved has been damaged.
pub fn Outline.build(self) -> Build? {
  count = @names.size
  is_whole = @bytes.size == count
    and Set.of(@names).size == count
    and @references.all(((from, to)) => from < count and to < count)
    and @entries.all(entry => entry < count)
  if not is_whole { return none }

  components = List.filled_by(count, at => Component { name: @names[at], bytes: @bytes[at] })
  Build(components, @references, @entries)
}
