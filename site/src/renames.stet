// Decides which components of the previous build are which in the latest.
import json { Json }
import ./build { Build }
import ./likeness { Catalog, Likeness, Profile }
import ./paths

pub data Names is Json { previous: Text, latest: Text }

// Where the developer has overruled the page. One that doesn't fit the builds is ignored.
pub data Corrections is Json { paired: List<Names> = [], unpaired: List<Names> = [] }

pub fn Corrections.pair(edit self, names: Names) {
  @unpaired.retain(other => other != names)
  @paired.retain(other => other.previous != names.previous and other.latest != names.latest)
  @paired.push(names)
}

pub fn Corrections.unpair(edit self, names: Names) {
  @paired.retain(other => other != names)
  if not @unpaired.has(names) { @unpaired.push(names) }
}

// `likeness` is none for a pair that the developer made.
pub data Rename { previous: Size, latest: Size, likeness: Likeness? }

pub type Pairing {
  // For each component of the latest build, its position in the previous one.
  pub readonly partners: List<Size?>,
  pub readonly renames: List<Rename> = [],
  is_taken: List<Bool>,
}
  // No component has two partners.
  claim every now, partner in @partners {
    if partner is some(was) {
      was < @is_taken.size and @is_taken[was] and every other in 0..now { @partners[other] != was }
    }
  }
  claim every rename in @renames {
    rename.latest < @partners.size and @partners[rename.latest] == rename.previous
  }

// One rename can reveal another beside it. Longer chains are rare, and each round is costly.
const max_rounds = 4

pub spec fn Pairing.pairs_namesakes(self, previous: Build, latest: Build) -> Bool {
  @partners.size == latest.components.size and every now, component in latest.components {
    every was, earlier in previous.components {
      if earlier.name == component.name { @partners[now] == was }
    }
  }
}

// Pairs only the components that have kept their names, which is quick.
pub fn namesakes(previous: Build, latest: Build) -> Pairing {
  (was_at, is_at) = (positions_in(previous), positions_in(latest))
  Pairing {
    partners: latest.components.map(component => was_at.get(component.name)),
    is_taken: previous.components.map(component => is_at.has(component.name)),
  }
}

pub fn pair_up(previous: Build, latest: Build, corrections: Corrections) -> Pairing {
  // A component that has kept its name is paired with itself, whatever the corrections say.
  claim result.pairs_namesakes(previous, latest)

  // A pair that was split stays apart, unless the developer has paired it too.
  claim every rename in result.renames {
    rename.likeness is none or not corrections.unpaired.has(rename.names(previous, latest))
  }

  var pairing = namesakes(previous, latest)
  (was_at, is_at) = (positions_in(previous), positions_in(latest))
  for names in corrections.paired {
    if was_at.get(names.previous) is some(was) and is_at.get(names.latest) is some(now) {
      pairing.offer(Rename { previous: was, latest: now, likeness: none })
    }
  }

  for rename in pairing.moves(previous, latest) {
    if not corrections.unpaired.has(rename.names(previous, latest)) { pairing.offer(rename) }
  }

  for _ in 0..max_rounds {
    found_before = pairing.renames.size
    for rename in pairing.candidates(previous, latest) {
      names = rename.names(previous, latest)
      if not corrections.unpaired.has(names) { pairing.offer(rename) }
    }

    if pairing.renames.size == found_before { break }
  }

  pairing
}

pub fn Rename.names(self, previous: Build, latest: Build) -> Names {
  Names { previous: previous.components[@previous].name, latest: latest.components[@latest].name }
}

fn positions_in(build: Build) -> Map<Text, Size> {
  claim every at, component in build.components { result.get(component.name) == at }
  claim every name, at in result {
    at < build.components.size and build.components[at].name == name
  }

  var positions = Map<Text, Size>()
  for position, component in build.components { positions[component.name] = position }
  positions
}

// Takes a rename unless one of its components already has a partner.
fn Pairing.offer(edit self, rename: Rename) {
  claim @partners.size == old @partners.size
  claim every now, partner in old @partners { partner is none or @partners[now] == partner }
  claim @renames == old @renames or @renames == old @renames + [rename]

  if @is_taken[rename.previous] or @partners[rename.latest] is not none { return }
  @is_taken[rename.previous] = true
  @partners[rename.latest] = rename.previous
  @renames.push(rename)
}

// The files that have only moved. Moving a folder can rename thousands, which are then out of the
// way of the search.
fn Pairing.moves(self, previous: Build, latest: Build) -> List<Rename> {
  (gone, new) = @singles(previous, latest)
  close = ending_alike(gone, new, previous, latest, name => if name.has('/') {
    Text(paths.base_name(name))
  } else {
    none
  })

  // Those miss a.ts beside a.css, a file at the top, and an index whose folder has a new name.
  exact = ending_alike(gone, new, previous, latest, name => Text(paths.file_name(name)))
    .filter(rename => rename.likeness?.size == :same)

  var hoped = copy self
  for rename in exact + close { hoped.offer(rename) }

  // Any feature can have an index, so one that's in another folder needs its references too.
  exact.filter(rename => {
    Names { previous: was, latest: now } = rename.names(previous, latest)
    has_new_folder = was.has('/') and now.has('/') and paths.base_name(was) != paths.base_name(now)
    not has_new_folder or hoped.keeps_references(rename, previous, latest)
  }) + close
}

// The pairs whose sizes are close, and whose names have a part that no other single's has.
fn ending_alike(
  gone: [(Size, Profile)],
  new: [(Size, Profile)],
  previous: Build,
  latest: Build,
  part_of: fn(Str) -> Text?,
) -> List<Rename> {
  arrivals = by_part(new, latest, part_of)

  var found = List<Rename>()
  for part, departed in by_part(gone, previous, part_of) {
    if departed is [only] and arrivals.get(part) is some([arrived]) {
      ((was, gone_profile), (now, new_profile)) = (gone[only], new[arrived])
      signs = likeness.compare_moved(gone_profile, new_profile) else continue
      found.push(Rename { previous: was, latest: now, likeness: signs })
    }
  }

  found
}

fn by_part(
  singles: [(Size, Profile)],
  build: Build,
  part_of: fn(Str) -> Text?,
) -> Map<Text, List<Size>> {
  var found = Map<Text, List<Size>>()
  for at, (position, _) in singles {
    part = part_of(build.components[position].name) else continue
    found.get_or_insert(part, []).push(at)
  }

  found
}

// Whether a pair has references, to it or from it, and just the same ones in both builds.
fn Pairing.keeps_references(self, rename: Rename, previous: Build, latest: Build) -> Bool {
  had = previous.references.filter(((from, to)) => from == rename.previous or to == rename.previous)
  has = latest.references.filter(((from, to)) => from == rename.latest or to == rename.latest)
  not had.is_empty()
    and Set.of(had.map(((from, to)) => (some(from), some(to))))
      == Set.of(has.map(((from, to)) => (@partners[from], @partners[to])))
}

// The likely renames among the components that have no partner yet, the likeliest first.
fn Pairing.candidates(self, previous: Build, latest: Build) -> List<Rename> {
  (gone, new) = @singles(previous, latest)
  catalog = Catalog(new.map(entry => entry.1))

  var found = List<Rename>()
  for (was, gone_profile) in gone {
    for (at, signs) in catalog.alike(gone_profile) {
      found.push(Rename { previous: was, latest: new[at].0, likeness: signs })
    }
  }

  found.sort_by_int(rename => -(rename.likeness?.score else 0))
  found
}

// The components that have no partner yet: those that have gone, and those that are new.
fn Pairing.singles(
  self,
  previous: Build,
  latest: Build,
) -> (List<(Size, Profile)>, List<(Size, Profile)>) {
  gone = profiles(previous, c => not @is_taken[c], c => c)

  // A neighbor that has no partner gets a number that the previous build doesn't use.
  (gone, profiles(latest, c => @partners[c] is none, c => @partners[c] else @is_taken.size + c))
}

fn profiles(
  build: Build,
  is_single: fn(Size) -> Bool,
  number_of: fn(Size) -> Int,
) -> List<(Size, Profile)> {
  // Those that refer to a component are even, and those that it refers to are odd.
  var neighbors = List.filled(build.components.size, List<Int>())
  for (from, to) in build.references {
    if is_single(to) { neighbors[to].push(2 * number_of(from)) }
    if is_single(from) { neighbors[from].push(2 * number_of(to) + 1) }
  }

  var found = List<(Size, Profile)>()
  for at, component in build.components {
    if is_single(at) {
      found.push((at, Profile(component.name, component.bytes, neighbors[at])))
    }
  }

  found
}
