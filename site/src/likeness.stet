// Measures how much a component that has gone resembles one that's new.
import unicode
import ./paths

pub type Level = different | close | same

// The three signs of a rename. A component's place is what refers to it and what it refers to.
pub data Likeness { name: Level, size: Level, place: Level }

// What's compared, worked out once for each component. Both lists are sorted and have no repeats.
pub type Profile {
  package: Text?,
  stem: Text,
  letter_pairs: List<Int>,
  bytes: Int,
  neighbors: List<Int>,
}

const close_name_percent = 50
const close_size_percent = 80
const close_place_percent = 50

pub fn Profile.new(name: Str, bytes: Int, neighbors: [Int]) -> Profile {
  package = paths.package_of(name)

  // A package's name is taken whole, since one such as "d3" would pass for a hash.
  stem: Text = if package is some(it) and it.path == name {
    it.name
  } else {
    stem_of(paths.base_name(name))
  }

  var letter_pairs = Set<Int>()
  for at in 1..stem.size { letter_pairs.add(Int(stem[at - 1]) * 256 + stem[at]) }
  Profile {
    package: package.map(it => Text(it.name)),
    stem,
    letter_pairs: letter_pairs.keys().sorted(),
    bytes,
    neighbors: neighbors.sorted(),
  }
}

// A name without its case, its punctuation, or the version or hash that changes with each build.
fn stem_of(name: Str) -> Text {
  var stem = "", word = ""
  for character in "{unicode.lower(name)}-".chars {
    if character is 'a'..='z' | '0'..='9' or Int(character) > 127 {
      word.push_char(character)
    } else {
      if not is_version_or_hash(word) { stem.add(word) }
      word.clear()
    }
  }

  stem
}

fn is_version_or_hash(word: Str) -> Bool {
  word.bytes.any(byte => byte.is_digit())
    and word.bytes.all(byte => byte is '0'..='9' | 'a'..='f' | 'v')
}

// Finds the profiles that are worth comparing with another, out of thousands. Each row of
// `is_enough` needs the same stem, or the same size, or a close size and a neighbor in common.
pub type Catalog {
  profiles: List<Profile>,
  by_stem: Map<Text, List<Size>> = Map(),
  by_bytes: Map<Int, List<Size>> = Map(),

  // Each list has sizes and positions, the smallest first.
  by_neighbor: Map<Int, List<(Int, Size)>> = Map(),
}

pub fn Catalog.new(profiles: [Profile]) -> Catalog {
  var catalog = Catalog { profiles }
  for at, profile in profiles {
    if not profile.stem.is_empty() { catalog.by_stem.get_or_insert(profile.stem, []).push(at) }
    if profile.bytes > 0 { catalog.by_bytes.get_or_insert(profile.bytes, []).push(at) }
    for neighbor in profile.neighbors {
      catalog.by_neighbor.get_or_insert(neighbor, []).push((profile.bytes, at))
    }
  }

  for _, edit entries in catalog.by_neighbor { entries.sort() }
  catalog
}

// One of a catalog's profiles, by its position. The higher its score, the likelier the rename.
pub data Alike { at: Size, likeness: Likeness, score: Int }

// The profiles that are enough like this one, in order.
pub fn Catalog.alike(self, profile: Profile) -> List<Alike> {
  var found = Map<Size, Alike>()
  for at in @worth_comparing(profile) { found[at] = @compare(profile, at) else continue }
  found.values().sorted_by(it => it.at)
}

fn Catalog.worth_comparing(self, profile: Profile) -> List<Size> {
  var found = List<Size>()
  if @by_stem.get(profile.stem) is some(positions) { found.extend(positions) }
  if @by_bytes.get(profile.bytes) is some(positions) { found.extend(positions) }

  (least, most) =
    (profile.bytes * close_size_percent / 100, profile.bytes * 100 / close_size_percent)
  for neighbor in profile.neighbors {
    entries = @by_neighbor.get(neighbor) else continue
    for (bytes, at) in entries[entries.partition_point(entry => entry.0 < least)..] {
      if bytes > most { break }
      found.push(at)
    }
  }

  found
}

// Returns none unless the signs are enough to call it a rename.
fn Catalog.compare(self, gone: Profile, at: Size) -> Alike? {
  new = @profiles[at]
  if gone.package != new.package { return none }

  has_same_stem = not gone.stem.is_empty() and gone.stem == new.stem
  size_percent = percent(min(gone.bytes, new.bytes), max(gone.bytes, new.bytes))

  // No row of `is_enough` would match. Most pairs end here, before the slower comparisons.
  if not has_same_stem and size_percent < close_size_percent { return none }

  place_percent = overlap_percent(gone.neighbors, new.neighbors)
  if not has_same_stem and gone.bytes != new.bytes and place_percent < close_place_percent {
    return none
  }

  name_percent = overlap_percent(gone.letter_pairs, new.letter_pairs)

  likeness = Likeness {
    name: level(has_same_stem, name_percent >= close_name_percent),
    size: level(gone.bytes == new.bytes and gone.bytes > 0, size_percent >= close_size_percent),
    place: place_level(gone, place_percent),
  }

  if not is_enough(likeness.name, likeness.size, likeness.place) { return none }
  Alike { at, likeness, score: 2 * name_percent + size_percent + place_percent }
}

// The signs for two files that are known to end alike, even where that part looks like a hash. Here
// 0 B is the same size as 0 B. It's none if they aren't in the same package.
pub fn compare_moved(gone: Profile, new: Profile) -> Likeness? {
  if gone.package != new.package { return none }
  size_percent = percent(min(gone.bytes, new.bytes), max(gone.bytes, new.bytes))
  Likeness {
    name: :same,
    size: level(gone.bytes == new.bytes, size_percent >= close_size_percent),
    place: place_level(gone, overlap_percent(gone.neighbors, new.neighbors)),
  }
}

// Any two leaves under one parent have the same neighbor, so it takes two to be the same place.
fn place_level(gone: Profile, place_percent: Int) -> Level {
  level(place_percent == 100 and gone.neighbors.size >= 2, place_percent >= close_place_percent)
}

table is_enough(name: Level, size: Level, place: Level) -> Bool {
  :same  | :close or :same | _               => true
  :same  | _               | :close or :same => true
  :close | :same           | _               => true
  :close | :close          | :close or :same => true
  _      | :same           | :close or :same => true
  _      | :close          | :same           => true
  _      | _               | _               => false
}

fn level(is_same: Bool, is_close: Bool) -> Level {
  if is_same { :same } else if is_close { :close } else { :different }
}

fn percent(part: Int, whole: Int) -> Int {
  if whole == 0 { 0 } else { part * 100 / whole }
}

// How much of two sorted lists is in both.
fn overlap_percent(left: [Int], right: [Int]) -> Int {
  var in_both = 0, at = 0
  for item in left {
    while at < right.size and right[at] < item { at += 1 }
    if at < right.size and right[at] == item { in_both += 1 }
  }

  percent(2 * in_both, left.size + right.size)
}
