// All that's needed only to open what earlier versions of the page saved. Nothing that today's page
// saves afresh depends on it. A field that a save lacks takes its default, which leaves these:
//
//   The version                     What it saved                        What mends that
//   before acceptances could lapse  no weights                           fill_in, missing_weight
//   before reports could be read    a listing that starts with a brace   as_listing
//   before decisions had sizes      no sizes                             fill_in
//   before there were lasting keys  a hidden decision under its own key  upgrade_keys
import ./carrying { carry, lasting_keys }
import ./decisions { Decided, accepted_in, decided_keys, resize_of }
import ./keys { former_words, read_key, word_for_name }
import ./renames { Corrections }
import ./review { Review }
import ./source { Source }
import ./weights { weigh }

// Stands in if a Compare brings an acceptance a change that the saved builds didn't have.
pub const missing_weight = 0

// A brace now starts a report, but a comment above it keeps a listing a listing.
pub fn as_listing(saved: Source) -> Source? {
  commented = Source { text: "# A listing\n{saved.text}" }
  if commented.is_readable() { commented } else { none }
}

// A decision that lacks its weight or its sizes has those of the saved builds. One with no change
// there has to wait for it, so this is done before each Compare and correction too.
pub fn fill_in(edit decided: Map<Text, Decided>, review: Review) {
  claim only_fills_gaps(decided, old decided)

  fill_in_weights(edit decided, review)
  for change in review.changes {
    resize = resize_of(change, review) else continue
    if edit decided.get(change.key(review.both)) is some(made) and made.sizes is none {
      made.sizes = resize
    }
  }
}

// A correction leaves the builds as they were saved, so it can give a weight to an acceptance that
// it brings back. A weight that's remembered already stays, so that small steps of growth add up.
pub fn fill_in_weights(edit decided: Map<Text, Decided>, review: Review) {
  claim only_fills_gaps(decided, old decided)

  unweighed = accepted_in(decided, review).filter(it => decided[it.key(review.both)].weight is none)
  for at, weight in weigh(unweighed, review) {
    decided[unweighed[at].key(review.both)].weight = weight
  }
}

spec fn only_fills_gaps(decided: Map<Text, Decided>, earlier: Map<Text, Decided>) -> Bool {
  every key: Text {
    decided.get(key)?.decision == earlier.get(key)?.decision
      and (earlier.get(key)?.weight is none or decided.get(key)?.weight == earlier.get(key)?.weight)
  }
}

// A decision whose change had gone was left under the key that the change last had, which another
// change could come to have. That version also paired fewer moves. This works out which change each
// decision was about, and returns the number that have none, all of which are kept.
pub fn upgrade_keys(
  edit decided: Map<Text, Decided>,
  review: Review,
  corrections: Corrections,
) -> Int {
  earlier_keys = earlier_keys_for_upgrade(decided.keys(), review, corrections)
  fill_in(edit decided, review)
  _ = carry(edit decided, earlier_keys, review, review)
  decided.size - decided_keys(decided, review).size
}

// A decision that has a change stays put. Any other goes by way of its lasting key.
fn earlier_keys_for_upgrade(
  saved: [Text],
  review: Review,
  corrections: Corrections,
) -> Map<Text, Text> {
  current = lasting_keys(review)
  by_lasting_key = Map.of(current.keys(), key => (current[key], key))
  former = former_words_before_splits(review, corrections)

  var found = Map<Text, Text>()
  for key in saved {
    if current.has(key) {
      found[key] = key
    } else {
      lasting = read_key(key)?.lasting(former).text() else key
      _ = found.get_or_insert(by_lasting_key.get(lasting) else lasting, key)
    }
  }

  found
}

// A new name stood for the one that it was split from, or else for its partner. There's no telling
// if it was split from several.
fn former_words_before_splits(review: Review, corrections: Corrections) -> Map<Text, Text> {
  had = Set.of(review.previous.components.map(it => it.name))
  var found = former_words(review.both), split = Set<Text>()
  for names in corrections.unpaired {
    if not had.has(names.previous) or had.has(names.latest) { continue }
    word = word_for_name(names.latest)
    if split.has(word) {
      found.swap_remove(word)
    } else {
      found[word] = word_for_name(names.previous)
    }

    split.add(word)
  }

  found
}
