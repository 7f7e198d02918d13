// What the developer has chosen, which outlasts the builds that it was chosen for.
import ./changes { Change }
import ./decisions { Decided, accepted_in, decided_keys, outdated_keys, resize_of }
import ./example
import ./old_keys
import ./plan { Decision }
import ./renames { Corrections }
import ./review { Review }
import ./sizes { Bytes }
import ./weights { weigh, weight_of }

pub data Choices {
  limit: Bytes = example.limit,
  ignore_under: Bytes = 0,
  corrections: Corrections = Corrections {},
  decided: Map<Text, Decided> = Map(),
}

// An acceptance that its change has outgrown.
pub data Lapse { change: Change, accepted_weight: Int, weight: Int }

// The decisions that a Compare or a correction has ended, all of which the page has to tell of.
pub data Ended { lapses: List<Lapse>, dropped: Int }

pub fn Choices.decide(edit self, listed: [Change], decision: Decision, review: Review) {
  accepted_weights: List<Int> = if decision == :accepted { weigh(listed, review) } else { [] }
  for at, change in listed {
    @decided[change.key(review.both)] = Decided {
      decision,
      weight: accepted_weights.get(at),
      sizes: resize_of(change, review),
    }
  }
}

pub fn Choices.take_back(edit self, key: Text) { @decided.swap_remove(key) }

pub fn Choices.clear_decisions(edit self) { @decided.clear() }

// An earlier page paired fewer moves, and didn't say when a correction hid a decision. Returns the
// number of decisions that have no change, all of which are kept.
pub fn Choices.follow_earlier_page(edit self, review: Review) -> Int {
  moves = old_keys.moves(@decided.keys(), review, @corrections)
  fill_in(edit @decided, review)
  _ = carry(edit @decided, moves, review, review)
  @decided.size - decided_keys(@decided, review).size
}

// Decisions about changes that the new builds don't have are dropped, so that they can't come back
// to life with a later build.
pub fn Choices.follow_builds(edit self, before: Review, after: Review) -> Ended {
  claim has_none_outgrown(@decided, after)
  claim comes_from(@decided, old @decided, earlier_keys(old @decided, before, after))

  moves = earlier_keys(@decided, before, after)
  fill_in(edit @decided, before)
  dropped = carry(edit @decided, moves, before, after)
  Ended { lapses: end_outgrown(edit @decided, after), dropped }
}

// A decision that a correction hides is kept, since another correction can bring its change back.
// Both reviews are of the saved builds, so either can give a weight that wasn't saved.
pub fn Choices.follow_correction(edit self, before: Review, after: Review) -> Ended {
  claim has_none_outgrown(@decided, after)
  claim comes_from(@decided, old @decided, corrected_keys(old @decided, before, after))

  moves = corrected_keys(@decided, before, after)
  fill_in(edit @decided, before)
  dropped = carry(edit @decided, moves, before, after)
  fill_in_weights(edit @decided, after)
  Ended { lapses: end_outgrown(edit @decided, after), dropped }
}

// Each decision was made earlier, and has the weight that it had, whatever it's now called.
spec fn comes_from(
  decided: Map<Text, Decided>,
  earlier: Map<Text, Decided>,
  moves: Map<Text, Text>,
) -> Bool {
  every key, made in decided {
    moves.get(key) is some(earlier_key)
      and earlier.get(earlier_key) is some(was)
      and made.decision == was.decision
      and (was.weight is none or made.weight == was.weight)
  }
}

// `moves` has each decision's next key, with the key that it has had. Returns how many decisions
// had a change before, and have none after.
fn carry(
  edit decided: Map<Text, Decided>,
  moves: Map<Text, Text>,
  before: Review,
  after: Review,
) -> Int {
  claim comes_from(decided, old decided, moves)

  had_changes = decided_keys(decided, before)
  decided = moved(decided, moves)
  outdated = outdated_keys(decided, after)
  decided.retain((key, _) => not outdated.has(key))
  carried = Set.of(decided_keys(decided, after).map(key => moves[key]))
  had_changes.count(key => not carried.has(key))
}

// For each change that inherits a decision, the key that the decision has had. It goes to the same
// change under its new names, or failing that to the one with its old names.
fn earlier_keys(decided: Map<Text, Decided>, before: Review, after: Review) -> Map<Text, Text> {
  numbers = before.both.numbers_in(after.both)
  new_keys = Map.of(after.changes, change => (change, change.key(after.both)))

  var found = Map<Text, Text>(), left = Set.of(decided.keys())
  for change in before.changes {
    key = change.key(before.both)
    if left.has(key) and change.renumbered(numbers) is some(same) and new_keys.has(same) {
      found[new_keys[same]] = key
      left.swap_remove(key)
    }
  }

  for _, key in new_keys {
    if left.has(key) and not found.has(key) { found[key] = key }
  }

  found
}

// The same for a correction. A decision whose change has gone waits under that change's lasting
// key.
fn corrected_keys(decided: Map<Text, Decided>, before: Review, after: Review) -> Map<Text, Text> {
  later = Map.of(after.changes, it => (it.key(after.both), it.lasting_key(after.both)))
  var found = Map.of(decided.keys(), key => (key, key))
  for change in before.changes {
    (key, lasting) = (change.key(before.both), change.lasting_key(before.both))

    // A decision about a component's size ends if another partner gives it another change in size.
    if change is :resized(_) and later.get(key) is some(other) and other != lasting {
      found.swap_remove(key)
    }

    rekey(edit found, key, lasting)
  }

  for key, lasting in later { rekey(edit found, lasting, key) }
  found
}

fn rekey(edit moves: Map<Text, Text>, from: Text, to: Text) {
  if moves.swap_remove(from) is some(earlier_key) {
    moves[to] = earlier_key
  } else {
    moves.swap_remove(to)
  }
}

fn moved(decided: Map<Text, Decided>, moves: Map<Text, Text>) -> Map<Text, Decided> {
  claim every key, earlier_key in moves { result.get(key) == decided.get(earlier_key) }
  claim every key, _ in result { moves.has(key) }

  var found = Map<Text, Decided>()
  for key, earlier_key in moves { found[key] = decided.get(earlier_key) else continue }
  found
}

// A decision that was saved with no weight or no sizes has those of the saved builds.
fn fill_in(edit decided: Map<Text, Decided>, review: Review) {
  claim only_fills_gaps(decided, old decided)

  fill_in_weights(edit decided, review)
  for change in review.changes {
    resize = resize_of(change, review) else continue
    if edit decided.get(change.key(review.both)) is some(made) and made.sizes is none {
      made.sizes = resize
    }
  }
}

// A weight that's remembered already stays, so that small steps of growth add up.
fn fill_in_weights(edit decided: Map<Text, Decided>, review: Review) {
  claim only_fills_gaps(decided, old decided)

  unweighed = accepted_in(decided, review).filter(it => decided[it.key(review.both)].weight is none)
  for at, weight in weigh(unweighed, review) {
    decided[unweighed[at].key(review.both)].weight = weight
  }
}

spec fn only_fills_gaps(decided: Map<Text, Decided>, earlier: Map<Text, Decided>) -> Bool {
  every key: Text {
    decided.get(key)?.decision == earlier.get(key)?.decision
      and (earlier.get(key)?.weight is none or decided.get(key)?.weight == earlier.get(key)?.weight)
  }
}

// An acceptance only lacks a weight if the builds that it was saved with didn't have its change.
fn accepted_weight_of(decided: Map<Text, Decided>, key: Text) -> Int {
  decided.get(key)?.weight else 0
}

spec fn has_outgrown(weight: Int, accepted_weight: Int) -> Bool {
  weight > 0 and 10 * weight > 11 * accepted_weight
}

spec fn has_none_outgrown(decided: Map<Text, Decided>, review: Review) -> Bool {
  every change in review.changes {
    key = change.key(review.both)
    decided.get(key)?.decision != :accepted
      or not has_outgrown(weight_of(change, review), accepted_weight_of(decided, key))
  }
}

spec fn is_true_lapse(lapse: Lapse, decided: Map<Text, Decided>, review: Review) -> Bool {
  key = lapse.change.key(review.both)
  decided.get(key)?.decision == :accepted
    and lapse.accepted_weight == accepted_weight_of(decided, key)
    and lapse.weight == weight_of(lapse.change, review)
    and has_outgrown(lapse.weight, lapse.accepted_weight)
}

// The heaviest change comes first.
fn end_outgrown(edit decided: Map<Text, Decided>, review: Review) -> List<Lapse> {
  claim has_none_outgrown(decided, review)

  // A decision that stays is just as it was, with the same remembered weight.
  claim every key, made in decided { (old decided).get(key) == made }

  // Nothing else is taken back, and each lapse is reported with its true weights.
  claim every key, made in old decided {
    decided.get(key) == made or any lapse in result { lapse.change.key(review.both) == key }
  }

  claim every lapse in result { is_true_lapse(lapse, old decided, review) }

  accepted = accepted_in(decided, review)
  var lapses = List<Lapse>()
  for at, weight in weigh(accepted, review) {
    invariant every change in accepted[..at] {
      accepted_weight = accepted_weight_of(decided, change.key(review.both))
      not has_outgrown(weight_of(change, review), accepted_weight)
        or any lapse in lapses { lapse.change == change }
    }

    invariant every lapse in lapses { is_true_lapse(lapse, decided, review) }

    accepted_weight = accepted_weight_of(decided, accepted[at].key(review.both))
    if weight > 0 and weight - accepted_weight / 10 > accepted_weight {
      lapses.push(Lapse { change: accepted[at], accepted_weight, weight })
    }
  }

  ended = Set.of(lapses.map(lapse => lapse.change.key(review.both)))
  decided.retain((key, _) => not ended.has(key))
  lapses.sorted_by(lapse => -lapse.weight)
}
