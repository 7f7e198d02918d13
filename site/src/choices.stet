// What the developer has chosen, which outlasts the builds that it was chosen for.
import json { Json }
import ./changes { Change }
import ./example
import ./plan { Decision }
import ./renames { Corrections }
import ./review { Review }
import ./sizes { Bytes }

pub type Choices {
  pub limit: Bytes = example.limit,
  pub corrections: Corrections = Corrections {},
  pub readonly decisions: Map<Text, Decision> = Map(),
}

pub Choices is Json

pub fn Choices.new() -> Choices { Choices {} }

pub fn Choices.decide(edit self, listed: [Change], decision: Decision, review: Review) {
  for change in listed { @decisions[change.key(review.both)] = decision }
}

pub fn Choices.take_back(edit self, key: Text) { @decisions.swap_remove(key) }

pub fn Choices.clear_decisions(edit self) { @decisions.clear() }

// Decisions about changes that the new builds don't have are dropped, so that they can't come back
// to life with a later build.
pub fn Choices.follow_builds(edit self, after: Review) {
  keys = Set.of(after.changes.map(change => change.key(after.both)))
  @decisions.retain((key, _) => keys.has(key))
}
