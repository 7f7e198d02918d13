// Carries the decisions through a Compare or a correction, either of which can give a change
// another key. Both work out `earlier_keys`, which has, under each key that inherits a decision,
// the key that the decision has had. A decision that's left out of it is dropped.
import ./decisions { Decided, decided_keys, outdated_keys }
import ./keys { former_words }
import ./review { Review }

// A decision goes to the same change under its new names, or failing that to the one with its old
// names.
pub fn earlier_keys_for_compare(
  decided: Map<Text, Decided>,
  before: Review,
  after: Review,
) -> Map<Text, Text> {
  numbers = before.both.numbers_in(after.both)
  new_keys = Map.of(after.changes, change => (change, change.key(after.both)))

  var earlier_keys = Map<Text, Text>(), left = Set.of(decided.keys())
  for change in before.changes {
    key = change.key(before.both)
    if left.has(key) and change.renumbered(numbers) is some(same) and new_keys.has(same) {
      earlier_keys[new_keys[same]] = key
      left.swap_remove(key)
    }
  }

  for _, key in new_keys {
    if left.has(key) and not earlier_keys.has(key) { earlier_keys[key] = key }
  }

  earlier_keys
}

// Each decision goes by way of its change's lasting key, and waits there if the change has gone.
pub fn earlier_keys_for_correction(
  decided: Map<Text, Decided>,
  before: Review,
  after: Review,
) -> Map<Text, Text> {
  later = lasting_keys(after)
  former = former_words(before.both)
  var earlier_keys = Map.of(decided.keys(), key => (key, key))
  for change in before.changes {
    own = change.key_parts(before.both)
    (key, lasting) = (own.text(), own.lasting(former).text())

    // A decision about a component's size ends if another partner gives it another change in size.
    if change is :resized(_) and later.get(key) is some(other) and other != lasting {
      earlier_keys.swap_remove(key)
    }

    rekey(edit earlier_keys, key, lasting)
  }

  for key, lasting in later { rekey(edit earlier_keys, lasting, key) }
  earlier_keys
}

// Each change's lasting key, under its own.
pub fn lasting_keys(review: Review) -> Map<Text, Text> {
  former = former_words(review.both)
  Map.of(review.changes, change => {
    own = change.key_parts(review.both)
    (own.text(), own.lasting(former).text())
  })
}

fn rekey(edit earlier_keys: Map<Text, Text>, from: Text, to: Text) {
  if earlier_keys.swap_remove(from) is some(earlier_key) {
    earlier_keys[to] = earlier_key
  } else {
    earlier_keys.swap_remove(to)
  }
}

// Each decision was made earlier, and has the weight that it had, whatever it's now called.
pub spec fn comes_from(
  decided: Map<Text, Decided>,
  earlier: Map<Text, Decided>,
  earlier_keys: Map<Text, Text>,
) -> Bool {
  every key, made in decided {
    earlier_keys.get(key) is some(earlier_key)
      and earlier.get(earlier_key) is some(was)
      and made.decision == was.decision
      and (was.weight is none or made.weight == was.weight)
  }
}

// Returns how many decisions had a change before, and have none after.
pub fn carry(
  edit decided: Map<Text, Decided>,
  earlier_keys: Map<Text, Text>,
  before: Review,
  after: Review,
) -> Int {
  claim comes_from(decided, old decided, earlier_keys)

  had_changes = decided_keys(decided, before)
  decided = rekeyed(decided, earlier_keys)
  outdated = outdated_keys(decided, after)
  decided.retain((key, _) => not outdated.has(key))
  carried = Set.of(decided_keys(decided, after).map(key => earlier_keys[key]))
  had_changes.count(key => not carried.has(key))
}

fn rekeyed(decided: Map<Text, Decided>, earlier_keys: Map<Text, Text>) -> Map<Text, Decided> {
  claim every key, earlier_key in earlier_keys { result.get(key) == decided.get(earlier_key) }
  claim every key, _ in result { earlier_keys.has(key) }

  var found = Map<Text, Decided>()
  for key, earlier_key in earlier_keys { found[key] = decided.get(earlier_key) else continue }
  found
}
