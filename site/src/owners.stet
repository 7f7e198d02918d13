// Finds each component's team in one build: the one on its line, or a rule's, or for a package that
// of the files which lead to it.
import ./build { Build }
import ./paths
import ./rules { Rule }
import ./teams { Spellings }

// What the files that lead to a package have in common.
type Users = nobody | team(Text) | mixed

pub fn with_teams(build: Build, all: [Rule]) -> Build {
  claim result.references == build.references and result.declared_entries == build.declared_entries
  claim result.components.size == build.components.size and result.size() == build.size()
  claim every at, component in build.components {
    found = result.components[at]
    given = if component.team is none {
      rules.team_for(component.name, all)
    } else {
      component.team
    }

    found.name == component.name
      and found.bytes == component.bytes
      and (found.team == given or (given is none and paths.is_package(component.name)))
  }

  ruled = build.with_teams(build.components.map(it => if it.team is none {
    rules.team_for(it.name, all)
  } else {
    it.team
  }))

  users = users_in(ruled)
  ruled.with_teams(List<Text?>.filled_by(ruled.components.size, at => {
    component = ruled.components[at]
    if component.team is none and paths.is_package(component.name) and users[at] is :team(team) {
      team
    } else {
      component.team
    }
  }))
}

// Each file's team spreads through the packages behind it. A package changes at most twice.
fn users_in(build: Build) -> List<Users> {
  is_package = build.components.map(component => paths.is_package(component.name))
  var packages_of = List.filled(is_package.size, List<Size>())
  for (from, to) in build.references {
    if is_package[to] { packages_of[from].push(to) }
  }

  spellings = Spellings(build, build)
  var found = List.filled(is_package.size, Users.nobody), waiting = List<Size>()
  for at, component in build.components {
    if is_package[at] { continue }
    found[at] = if spellings.of(component.team) is some(team) { :team(team) } else { :mixed }
    waiting.push(at)
  }

  while waiting.pop() is some(from) {
    for to in packages_of[from] {
      if found[to] == found[from] or found[to] == :mixed { continue }
      found[to] = if found[to] == :nobody { copy found[from] } else { :mixed }
      waiting.push(to)
    }
  }

  found
}
