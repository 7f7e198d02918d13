// What the developer has chosen, which outlasts the builds that it was chosen for.
import ./carrying { carry, comes_from, earlier_keys_for_compare, earlier_keys_for_correction }
import ./changes { Change }
import ./decisions { Decided, resize_of }
import ./example
import ./lapses { Lapse, end_outgrown, has_none_outgrown }
import ./old_saves
import ./plan { Decision }
import ./renames { Corrections }
import ./review { Review }
import ./sizes { Bytes }
import ./weights { weigh }

pub data Choices {
  limit: Bytes = example.limit,
  ignore_under: Bytes = 0,
  corrections: Corrections = Corrections {},
  decided: Map<Text, Decided> = Map(),
}

// The decisions that a Compare or a correction has ended, all of which the page has to tell of.
pub data Ended { lapses: List<Lapse>, dropped: Int }

pub fn Choices.decide(edit self, listed: [Change], decision: Decision, review: Review) {
  accepted_weights: List<Int> = if decision == :accepted { weigh(listed, review) } else { [] }
  for at, change in listed {
    @decided[change.key(review.both)] = Decided {
      decision,
      weight: accepted_weights.get(at),
      sizes: resize_of(change, review),
    }
  }
}

pub fn Choices.take_back(edit self, key: Text) { @decided.swap_remove(key) }

pub fn Choices.clear_decisions(edit self) { @decided.clear() }

// Decisions about changes that the new builds don't have are dropped, so that they can't come back
// to life with a later build.
pub fn Choices.follow_builds(edit self, before: Review, after: Review) -> Ended {
  claim has_none_outgrown(@decided, after)
  claim comes_from(@decided, old @decided, earlier_keys_for_compare(old @decided, before, after))

  earlier_keys = earlier_keys_for_compare(@decided, before, after)
  old_saves.fill_in(edit @decided, before)
  dropped = carry(edit @decided, earlier_keys, before, after)
  Ended { lapses: end_outgrown(edit @decided, after), dropped }
}

// A decision that a correction hides is kept, since another correction can bring its change back.
pub fn Choices.follow_correction(edit self, before: Review, after: Review) -> Ended {
  claim has_none_outgrown(@decided, after)
  claim comes_from(@decided, old @decided, earlier_keys_for_correction(old @decided, before, after))

  earlier_keys = earlier_keys_for_correction(@decided, before, after)
  old_saves.fill_in(edit @decided, before)
  dropped = carry(edit @decided, earlier_keys, before, after)
  old_saves.fill_in_weights(edit @decided, after)
  Ended { lapses: end_outgrown(edit @decided, after), dropped }
}
