// Decides which components of the previous build are which in the latest.
import json { Json }
import ./build { Build }
import ./likeness { Catalog, Likeness }
import ./moves { moves_in }
import ./singles { Singles, singles_of }

pub data Names is Json { previous: Text, latest: Text }

// Where the developer has overruled the page. One that doesn't fit the builds is ignored.
pub data Corrections is Json { paired: List<Names> = [], unpaired: List<Names> = [] }

pub fn Corrections.pair(edit self, names: Names) {
  @unpaired.retain(other => other != names)
  @paired.retain(other => other.previous != names.previous and other.latest != names.latest)
  @paired.push(names)
}

pub fn Corrections.unpair(edit self, names: Names) {
  @paired.retain(other => other != names)
  if not @unpaired.has(names) { @unpaired.push(names) }
}

// `likeness` is none for a pair that the developer made.
pub data Rename { previous: Size, latest: Size, likeness: Likeness? }

pub type Pairing {
  // For each component of the latest build, its position in the previous one.
  pub readonly partners: List<Size?>,
  pub readonly renames: List<Rename> = [],
  is_taken: List<Bool>,
}
  // No component has two partners.
  claim every now, partner in @partners {
    if partner is some(was) {
      was < @is_taken.size and @is_taken[was] and every other in 0..now { @partners[other] != was }
    }
  }
  claim every rename in @renames {
    rename.latest < @partners.size and @partners[rename.latest] == rename.previous
  }

// One rename can reveal another beside it. Longer chains are rare, and each round is costly.
const max_rounds = 4

pub spec fn Pairing.pairs_namesakes(self, previous: Build, latest: Build) -> Bool {
  @partners.size == latest.components.size and every now, component in latest.components {
    every was, earlier in previous.components {
      if earlier.name == component.name { @partners[now] == was }
    }
  }
}

// Pairs only the components that have kept their names, which is quick.
pub fn namesakes(previous: Build, latest: Build) -> Pairing {
  (was_at, is_at) = (positions_in(previous), positions_in(latest))
  Pairing {
    partners: latest.components.map(component => was_at.get(component.name)),
    is_taken: previous.components.map(component => is_at.has(component.name)),
  }
}

pub fn pair_up(previous: Build, latest: Build, corrections: Corrections) -> Pairing {
  // A component that has kept its name is paired with itself, whatever the corrections say.
  claim result.pairs_namesakes(previous, latest)

  // A pair that was split stays apart, unless the developer has paired it too.
  claim every rename in result.renames {
    rename.likeness is none or not corrections.unpaired.has(rename.names(previous, latest))
  }

  var pairing = namesakes(previous, latest)
  (was_at, is_at) = (positions_in(previous), positions_in(latest))
  for names in corrections.paired {
    if was_at.get(names.previous) is some(was) and is_at.get(names.latest) is some(now) {
      pairing.offer(Rename { previous: was, latest: now, likeness: none })
    }
  }

  for rename in moves_in(pairing, previous, latest) {
    if not corrections.unpaired.has(rename.names(previous, latest)) { pairing.offer(rename) }
  }

  for _ in 0..max_rounds {
    found_before = pairing.renames.size
    for candidate in candidates(pairing.singles(previous, latest)) {
      rename = candidate.rename
      if not corrections.unpaired.has(rename.names(previous, latest)) { pairing.offer(rename) }
    }

    if pairing.renames.size == found_before { break }
  }

  pairing
}

pub fn Rename.names(self, previous: Build, latest: Build) -> Names {
  Names { previous: previous.components[@previous].name, latest: latest.components[@latest].name }
}

fn positions_in(build: Build) -> Map<Text, Size> {
  claim every at, component in build.components { result.get(component.name) == at }
  claim every name, at in result {
    at < build.components.size and build.components[at].name == name
  }

  var positions = Map<Text, Size>()
  for position, component in build.components { positions[component.name] = position }
  positions
}

// Takes a rename unless one of its components already has a partner.
fn Pairing.offer(edit self, rename: Rename) {
  claim @partners.size == old @partners.size
  claim every now, partner in old @partners { partner is none or @partners[now] == partner }
  claim @renames == old @renames or @renames == old @renames + [rename]

  if @is_taken[rename.previous] or @partners[rename.latest] is not none { return }
  @is_taken[rename.previous] = true
  @partners[rename.latest] = rename.previous
  @renames.push(rename)
}

// The partners that there would be if these renames were offered, in order.
pub fn Pairing.partners_after(self, offered: [Rename]) -> List<Size?> {
  var pairing = copy self
  for rename in offered { pairing.offer(rename) }
  pairing.partners
}

pub fn Pairing.singles(self, previous: Build, latest: Build) -> Singles {
  singles_of(previous, latest, @partners, @is_taken)
}

data Candidate { rename: Rename, score: Int }

// The likely renames, the likeliest first.
fn candidates(unpaired: Singles) -> List<Candidate> {
  catalog = Catalog(unpaired.new.map(single => single.profile))

  var found = List<Candidate>()
  for gone in unpaired.gone {
    for alike in catalog.alike(gone.profile) {
      new = unpaired.new[alike.at]
      rename = Rename { previous: gone.position, latest: new.position, likeness: alike.likeness }
      found.push(Candidate { rename, score: alike.score })
    }
  }

  found.sort_by_int(candidate => -candidate.score)
  found
}
