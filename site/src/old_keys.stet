// Earlier pages left a decision whose change had gone under the names that the change last had.
// This works out which change that was, so that the decision can't apply to any other.
import ./comparison { name_as_key }
import ./renames { Corrections }
import ./review { Review }

// The keys to carry the saved decisions by. One that has a change stays put.
pub fn earlier_keys(saved: [Text], review: Review, corrections: Corrections) -> Map<Text, Text> {
  by_lasting_key = Map.of(review.changes, it => (it.lasting_key(review.both), it.key(review.both)))
  (current, former) = (Set.of(by_lasting_key.values()), former_names(review, corrections))

  var found = Map<Text, Text>()
  for key in saved {
    if current.has(key) {
      found[key] = key
    } else {
      lasting = lasting_key(key, former)
      _ = found.get_or_insert(by_lasting_key.get(lasting) else lasting, key)
    }
  }

  found
}

fn lasting_key(key: Str, former: Map<Text, Text>) -> Text {
  (kind, some(rest)) = key.cut(' ') else return key
  previous = rest.split_text(" → ").list().map(name => Text(former.get(name) else name)).join(" → ")
  match kind {
    "resized" => "resized {previous} → {rest}"
    "removed" => "removed {previous}"
    else => key
  }
}

// The previous name that a new one stood for: the one that it was split from, or else its partner.
// There's no telling if it was split from several.
fn former_names(review: Review, corrections: Corrections) -> Map<Text, Text> {
  (previous, latest) = (review.previous, review.latest)
  had = Set.of(previous.components.map(it => it.name))
  var candidates = Map<Text, List<Text>>()
  for names in corrections.unpaired {
    if had.has(names.previous) and not had.has(names.latest) {
      candidates.get_or_insert(names.latest, []).push(names.previous)
    }
  }

  for rename in review.pairing.renames {
    names = rename.names(previous, latest)
    _ = candidates.get_or_insert(names.latest, [names.previous])
  }

  var found = Map<Text, Text>()
  for name, partners in candidates {
    if partners is [only] { found[name_as_key(name)] = name_as_key(only) }
  }

  found
}
