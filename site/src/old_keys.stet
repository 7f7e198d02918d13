// Earlier pages left a decision whose change had gone under the names that the change last had.
// This works out which change that was, so that the decision can't apply to any other.
import ./carrying { lasting_keys }
import ./keys { former_words, read_key, word_for_name }
import ./renames { Corrections }
import ./review { Review }

// The keys to carry the saved decisions by. One that has a change stays put.
pub fn earlier_keys(saved: [Text], review: Review, corrections: Corrections) -> Map<Text, Text> {
  current = lasting_keys(review)
  by_lasting_key = Map.of(current.keys(), key => (current[key], key))
  former = former_words_before_splits(review, corrections)

  var found = Map<Text, Text>()
  for key in saved {
    if current.has(key) {
      found[key] = key
    } else {
      lasting = read_key(key)?.lasting(former).text() else key
      _ = found.get_or_insert(by_lasting_key.get(lasting) else lasting, key)
    }
  }

  found
}

// A new name stood for the one that it was split from, or else for its partner. There's no telling
// if it was split from several.
fn former_words_before_splits(review: Review, corrections: Corrections) -> Map<Text, Text> {
  had = Set.of(review.previous.components.map(it => it.name))
  var found = former_words(review.both), split = Set<Text>()
  for names in corrections.unpaired {
    if not had.has(names.previous) or had.has(names.latest) { continue }
    word = word_for_name(names.latest)
    if split.has(word) { found.swap_remove(word) } else { found[word] = word_for_name(names.previous) }
    split.add(word)
  }

  found
}
