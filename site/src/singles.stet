// The components that have no partner yet, which are the ones that a rename could pair.
import ./build { Build }
import ./likeness { Profile }

// `position` is in its own build's components.
pub data Single { position: Size, name: Text, profile: Profile }

pub data Singles { gone: List<Single>, new: List<Single> }

// `partners` is about the latest build's components, and `is_taken` about the previous one's.
pub fn singles_of(previous: Build, latest: Build, partners: [Size?], is_taken: [Bool]) -> Singles {
  Singles {
    gone: singles_in(previous, c => not is_taken[c], c => c),

    // A neighbor that has no partner gets a number that the previous build doesn't use.
    new: singles_in(latest, c => partners[c] is none, c => partners[c] else is_taken.size + c),
  }
}

fn singles_in(
  build: Build,
  is_single: fn(Size) -> Bool,
  number_of: fn(Size) -> Int,
) -> List<Single> {
  // Those that refer to a component are even, and those that it refers to are odd.
  var neighbors = List.filled(build.components.size, List<Int>())
  for (from, to) in build.references {
    if is_single(to) { neighbors[to].push(2 * number_of(from)) }
    if is_single(from) { neighbors[from].push(2 * number_of(to) + 1) }
  }

  var found = List<Single>()
  for position, component in build.components {
    if not is_single(position) { continue }
    profile = Profile(component.name, component.bytes, neighbors[position])
    found.push(Single { position, name: component.name, profile })
  }

  found
}
