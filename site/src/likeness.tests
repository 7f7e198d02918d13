// There are few names, sizes and neighbors, so that they're often the same or close.
table Name | text: Str {
  card     | "src/Card.tsx"
  moved    | "lib/card/index.ts"
  cards    | "cards"
  wheel    | "wheel"
  hash     | "3f9a"
  package  | "node_modules/card"
}

type Few = Int where 0 <= it < 4
type Small = Int where 0 <= it <= 26
data Drawn { name: Name, bytes: Small, neighbors: [Few; 2] }

fn Drawn.profile(self) -> Profile {
  Profile(@name.text, @bytes, Set.of(@neighbors.map(it => Int(it))).keys())
}

// The signs, with no shortcuts.
fn is_plainly_alike(gone: Profile, new: Profile) -> Bool {
  place = overlap_percent(gone.neighbors, new.neighbors)
  (smaller, larger) = (min(gone.bytes, new.bytes), max(gone.bytes, new.bytes))
  gone.package == new.package
    and is_enough(
      level(
        gone.stem != "" and gone.stem == new.stem,
        overlap_percent(gone.letter_pairs, new.letter_pairs) >= 50,
      ),
      level(smaller > 0 and smaller == larger, smaller > 0 and 5 * smaller >= 4 * larger),
      level(place == 100 and gone.neighbors.size >= 2, place >= 50),
    )
}

test "the catalog and the shortcuts lose no pair that's alike" (
  gone: [Drawn; 8],
  new: [Drawn; 24],
) {
  profiles = new.map(it => it.profile())
  catalog = Catalog(profiles)
  for profile in gone.map(it => it.profile()) {
    expect catalog.alike(profile).map(it => it.at)
      == List
        .filled_by(profiles.size, at => Size(at))
        .filter(at => is_plainly_alike(profile, profiles[at]))
  }
}
