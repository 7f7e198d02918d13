import unicode
import ./listing
import ./sketch { Sketch, Slot, Team }

fn teams_in(text: Str, written_rules: Str) -> List<Text> {
  found = with_teams(listing.parse(text), rules.parse(written_rules))
  found.components.map(it => it.team else "none")
}

test "a team on a line beats a rule, which beats the files that lead to a package" {
  text = """
    src/a.js 1 @Line -> node_modules/x, node_modules/y, node_modules/z, lib/b.js
    node_modules/x 1 @Own
    node_modules/y 1
    node_modules/z 1
    lib/b.js 1
    """
  expect teams_in(text, "src @Rule\nnode_modules/x @Rule\nnode_modules/y @Rule")
    == ["Line", "Own", "Rule", "Line", "none"]
}

test "a package's team comes through other packages, whatever theirs are, but not through files" {
  text = """
    a.js 1 @Pay -> node_modules/x, b.js
    b.js 1 @Ads -> node_modules/z
    node_modules/x 1 @Core -> node_modules/y
    node_modules/y 1 -> node_modules/x
    node_modules/z 1
    node_modules/unused 1 -> node_modules/z
    """
  expect teams_in(text, "") == ["Pay", "Ads", "Core", "Pay", "Ads", "none"]
}

test "a package has a team only if all of its files have the same one, in any case" {
  (second, expected) = each(("@PAY", "Pay"), ("@Ads", "none"), ("", "none"))
  text = "node_modules/x 1\na.js 1 @Pay -> node_modules/x\nb.js 1 {second} -> node_modules/x"
  expect teams_in(text, "")[0] == expected
}

// Whether a chain of references leads from one component to another, with only packages between.
fn plainly_uses(build: Build, file: Size, package: Size) -> Bool {
  var found = Set<Size>.of([file])
  for _ in build.components {
    for (from, to) in build.references {
      if found.has(from) and build.components[to].name.starts_with("node_modules/") {
        found.add(to)
      }
    }
  }

  found.has(package)
}

// A sketch's components are files or packages as `packages` says, and each rule names one of them.
test "each component has the team that a slow model gives" (
  sketch: Sketch,
  packages: u8,
  unlisted: u8,
  drawn_rules: [(Slot, Team); 3],
) {
  drawn = listing.parse(sketch.listing(:latest))
  components = List.filled_by(drawn.components.size, at => build.Component {
    name: if (packages >> at) & 1 == 1 { "node_modules/p{at}" } else { "src/f{at}.js" },
    bytes: 1,
    team: if (unlisted >> at) & 1 == 1 { none } else { drawn.components[at].team },
  })

  given = Build(components, drawn.references, [])
  named = drawn_rules.filter(it => it.0 < components.size and it.1 != :unnamed)
  text = named.map(((at, team)) => "{components[at].name} @{team.written}").join("\n")

  own = List<Text?>.filled_by(components.size, at => {
    components[at].team else Text((try named.last_where(it => it.0 == at)).1.written)
  })

  folded = own.map(team => team.map(it => unicode.fold_full(it)))
  files =
    List.filled_by(own.size, at => Size(at)).filter(at => components[at].name.starts_with("src/"))
  for at, component in with_teams(given, rules.parse(text)).components {
    used_by = Set.of(files.filter(file => plainly_uses(given, file, at)).map(file => folded[file]))
    if own[at] is none and used_by.keys() is [some(team)] {
      expect component.team == own[folded.find(team) else panic("a file has it")]
    } else {
      expect component.team == own[at]
    }
  }
}
