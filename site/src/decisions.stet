// The developer's decisions. Each is kept under its change's key, with what it was made on.
import json { Json }
import ./changes { Change }
import ./plan { Decision }
import ./review { Review }
import ./sizes { Bytes }

// An acceptance has its change's weight, and a decision about a size has both sizes.
pub data Decided { decision: Decision, weight: Int?, sizes: Resize? }

pub data Resize is Json { previous: Bytes, latest: Bytes }

pub fn resize_of(change: Change, review: Review) -> Resize? {
  :resized(c) = change else return none
  Resize { previous: review.both.previous.bytes[c], latest: review.both.latest.bytes[c] }
}

// The decisions, less any that was made about another change in its component's size. They're saved
// apart from the builds, so after a failed save they can meet builds that they never followed.
pub fn in_force(decided: Map<Text, Decided>, review: Review) -> Map<Text, Decision> {
  claim every key, decision in result { decided.get(key)?.decision == decision }
  claim every change in review.changes {
    key = change.key(review.both)
    if result.get(key) is some(decision)
        and change is :resized(c)
        and decided.get(key)?.sizes is some(was) {
      (previous, latest) = (review.both.previous.bytes[c], review.both.latest.bytes[c])
      previous == was.previous
        and (decision == :accepted or (latest > previous) == (was.latest > was.previous))
    }
  }

  // A decision on a reference is never left out.
  claim every key, _ in decided {
    result.has(key)
      or any change in review.changes { change.key(review.both) == key and change is :resized(_) }
  }

  outdated = outdated_keys(decided, review)
  var found = Map<Text, Decision>()
  for key, made in decided {
    if not outdated.has(key) { found[key] = made.decision }
  }

  found
}

pub fn outdated_keys(decided: Map<Text, Decided>, review: Review) -> Set<Text> {
  outdated = review.changes.filter(change => is_outdated(decided, change, review))
  Set.of(outdated.map(change => change.key(review.both)))
}

fn is_outdated(decided: Map<Text, Decided>, change: Change, review: Review) -> Bool {
  now = resize_of(change, review) else return false
  made = decided.get(change.key(review.both)) else return false
  was = made.sizes else return false
  has_turned = (was.latest > was.previous) != (now.latest > now.previous)
  now.previous != was.previous or (has_turned and made.decision == :reversed)
}

// The keys of the changes that have a decision in force.
pub fn decided_keys(decided: Map<Text, Decided>, review: Review) -> List<Text> {
  outdated = outdated_keys(decided, review)
  keys = review.changes.map(change => change.key(review.both))
  keys.filter(key => decided.has(key) and not outdated.has(key))
}

pub fn accepted_in(decided: Map<Text, Decided>, review: Review) -> List<Change> {
  review.changes.filter(change => decided.get(change.key(review.both))?.decision == :accepted)
}
