// Finds the files that have only moved. Moving a folder can rename thousands, which are then out of
// the way of the slower search for renames.
import ./build { Build }
import ./likeness
import ./paths
import ./renames { Pairing, Rename }
import ./singles { Single, Singles }

// The signs that a file has moved. Each takes a part of its name that no other single has.
//
// The surer sign comes first, since a file gets the first partner that it's offered. If src/Card.ts
// has gone, and Card.ts and lib/Card.css are new, its base name alone would pair it with the CSS.
type Sign =
  // The same whole last part and exact size, which also tells a.ts from a.css, and finds a file at
  // the top, or an index whose folder has a new name.
  | file_name
  // The same base name and a close size. Only a path has this.
  | base_name

fn Sign.part_of(self, name: Str) -> Text? {
  match self {
    :file_name => paths.file_name(name)
    :base_name => if name.has('/') { paths.base_name(name) } else { none }
  }
}

fn Sign.allows(self, size: likeness.Level) -> Bool {
  match self {
    :file_name => size == :same
    :base_name => size != :different
  }
}

// The surest come first, and a file can be in more than one.
pub fn moves_in(pairing: Pairing, previous: Build, latest: Build) -> List<Rename> {
  unpaired = pairing.singles(previous, latest)
  likely = Sign.all.flat_map(sign => pairs_with(sign, unpaired))
  without_swapped_indexes(likely, pairing, previous, latest)
}

fn pairs_with(sign: Sign, unpaired: Singles) -> List<Rename> {
  arrivals = by_part(unpaired.new, sign)

  var found = List<Rename>()
  for part, departures in by_part(unpaired.gone, sign) {
    [departed] = departures else continue
    some([arrived]) = arrivals.get(part) else continue
    (gone, new) = (unpaired.gone[departed], unpaired.new[arrived])
    if likeness.compare_moved(gone.profile, new.profile) is some(alike)
        and sign.allows(alike.size) {
      found.push(Rename { previous: gone.position, latest: new.position, likeness: alike })
    }
  }

  found
}

// Under each part of a name, the places in the list of the singles that have it.
fn by_part(listed: [Single], sign: Sign) -> Map<Text, List<Size>> {
  var found = Map<Text, List<Size>>()
  for at, single in listed {
    part = sign.part_of(single.name) else continue
    found.get_or_insert(part, []).push(at)
  }

  found
}

// Any feature can have an index, so one in a folder with a new name may be another feature's. It
// has only moved if it keeps its references. The files around it will have moved too, so it's
// judged as if every likely move were a real one.
fn without_swapped_indexes(
  likely: [Rename],
  pairing: Pairing,
  previous: Build,
  latest: Build,
) -> List<Rename> {
  partners = pairing.partners_after(likely)
  likely.filter(
    move => not is_index_in_new_folder(move, previous, latest)
      or keeps_references(move, partners, previous, latest)
  )
}

// An index's base name is its folder's, so no other move can change a path's base name.
fn is_index_in_new_folder(move: Rename, previous: Build, latest: Build) -> Bool {
  (was, now) = (previous.components[move.previous].name, latest.components[move.latest].name)
  was.has('/') and now.has('/') and paths.base_name(was) != paths.base_name(now)
}

// Whether a file has references, to it or from it, and just the same ones in both builds.
fn keeps_references(move: Rename, partners: [Size?], previous: Build, latest: Build) -> Bool {
  had = previous.references.filter(((from, to)) => from == move.previous or to == move.previous)
  has = latest.references.filter(((from, to)) => from == move.latest or to == move.latest)
  not had.is_empty()
    and Set.of(had.map(((from, to)) => (some(from), some(to))))
      == Set.of(has.map(((from, to)) => (partners[from], partners[to])))
}
