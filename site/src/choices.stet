// What the developer has chosen, which outlasts the builds that it was chosen for.
import ./carrying { carry, comes_from, earlier_keys_for_compare, earlier_keys_for_correction }
import ./changes { Change }
import ./decisions { Decided, accepted_in, decided_keys, resize_of }
import ./example
import ./lapses { Lapse, end_outgrown, has_none_outgrown }
import ./old_keys
import ./plan { Decision }
import ./renames { Corrections }
import ./review { Review }
import ./sizes { Bytes }
import ./weights { weigh }

pub data Choices {
  limit: Bytes = example.limit,
  ignore_under: Bytes = 0,
  corrections: Corrections = Corrections {},
  decided: Map<Text, Decided> = Map(),
}

// The decisions that a Compare or a correction has ended, all of which the page has to tell of.
pub data Ended { lapses: List<Lapse>, dropped: Int }

pub fn Choices.decide(edit self, listed: [Change], decision: Decision, review: Review) {
  accepted_weights: List<Int> = if decision == :accepted { weigh(listed, review) } else { [] }
  for at, change in listed {
    @decided[change.key(review.both)] = Decided {
      decision,
      weight: accepted_weights.get(at),
      sizes: resize_of(change, review),
    }
  }
}

pub fn Choices.take_back(edit self, key: Text) { @decided.swap_remove(key) }

pub fn Choices.clear_decisions(edit self) { @decided.clear() }

// An earlier page paired fewer moves, and didn't say when a correction hid a decision. Returns the
// number of decisions that have no change, all of which are kept.
pub fn Choices.follow_earlier_page(edit self, review: Review) -> Int {
  earlier_keys = old_keys.earlier_keys(@decided.keys(), review, @corrections)
  fill_in(edit @decided, review)
  _ = carry(edit @decided, earlier_keys, review, review)
  @decided.size - decided_keys(@decided, review).size
}

// Decisions about changes that the new builds don't have are dropped, so that they can't come back
// to life with a later build.
pub fn Choices.follow_builds(edit self, before: Review, after: Review) -> Ended {
  claim has_none_outgrown(@decided, after)
  claim comes_from(@decided, old @decided, earlier_keys_for_compare(old @decided, before, after))

  earlier_keys = earlier_keys_for_compare(@decided, before, after)
  fill_in(edit @decided, before)
  dropped = carry(edit @decided, earlier_keys, before, after)
  Ended { lapses: end_outgrown(edit @decided, after), dropped }
}

// A decision that a correction hides is kept, since another correction can bring its change back.
// Both reviews are of the saved builds, so either can give a weight that wasn't saved.
pub fn Choices.follow_correction(edit self, before: Review, after: Review) -> Ended {
  claim has_none_outgrown(@decided, after)
  claim comes_from(@decided, old @decided, earlier_keys_for_correction(old @decided, before, after))

  earlier_keys = earlier_keys_for_correction(@decided, before, after)
  fill_in(edit @decided, before)
  dropped = carry(edit @decided, earlier_keys, before, after)
  fill_in_weights(edit @decided, after)
  Ended { lapses: end_outgrown(edit @decided, after), dropped }
}

// A decision that was saved with no weight or no sizes has those of the saved builds.
fn fill_in(edit decided: Map<Text, Decided>, review: Review) {
  claim only_fills_gaps(decided, old decided)

  fill_in_weights(edit decided, review)
  for change in review.changes {
    resize = resize_of(change, review) else continue
    if edit decided.get(change.key(review.both)) is some(made) and made.sizes is none {
      made.sizes = resize
    }
  }
}

// A weight that's remembered already stays, so that small steps of growth add up.
fn fill_in_weights(edit decided: Map<Text, Decided>, review: Review) {
  claim only_fills_gaps(decided, old decided)

  unweighed = accepted_in(decided, review).filter(it => decided[it.key(review.both)].weight is none)
  for at, weight in weigh(unweighed, review) {
    decided[unweighed[at].key(review.both)].weight = weight
  }
}

spec fn only_fills_gaps(decided: Map<Text, Decided>, earlier: Map<Text, Decided>) -> Bool {
  every key: Text {
    decided.get(key)?.decision == earlier.get(key)?.decision
      and (earlier.get(key)?.weight is none or decided.get(key)?.weight == earlier.get(key)?.weight)
  }
}
