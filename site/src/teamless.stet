// Counts the components that the lines and the rules have left without a team.
import ./build { Build }
import ./renames { Pairing }

// `covered` are those that have none in their own build, but take one from the other.
pub data Teamless { left: Int, covered: Int }

pub fn in_one(build: Build, covered: Int = 0) -> Teamless {
  Teamless { left: build.components.count(it => it.team is none) - covered, covered }
}

// The previous build's, and the latest's.
pub fn in_both(previous: Build, latest: Build, pairing: Pairing) -> (Teamless, Teamless) {
  var gained = 0, kept = 0
  for now, partner in pairing.partners {
    match (previous.components[partner else continue].team, latest.components[now].team) {
      (none, some(_)) => gained += 1
      (some(_), none) => kept += 1
      else => {}
    }
  }

  (in_one(previous, covered: gained), in_one(latest, covered: kept))
}

// Looking for renames is slow, and only matters if one could pair a team with the lack of one.
pub fn depends_on_renames(previous: Build, latest: Build) -> Bool {
  (gone, new) = (only_in(previous, latest), only_in(latest, previous))
  (gone.has(true) and new.has(false)) or (gone.has(false) and new.has(true))
}

// Whether each component that `other` lacks has a team.
fn only_in(build: Build, other: Build) -> List<Bool> {
  names = Set.of(other.components.map(it => it.name))
  build.components.filter(it => not names.has(it.name)).map(it => it.team is not none)
}

pub fn Teamless.sentence(self) -> Text {
  if @left + @covered == 0 { return "Every component has a team." }
  first = "{@left.with_noun("component is", "components are")} left without a team."
  if @covered == 0 { return first }
  "{first} {@covered.with_noun("more takes its team", "more take their teams")} from the other build."
}
