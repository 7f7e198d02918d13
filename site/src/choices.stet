// What the developer has chosen, which outlasts the builds that it was chosen for.
import json { Json }
import ./changes { Change }
import ./example
import ./old_keys
import ./plan { Decision }
import ./renames { Corrections }
import ./review { Review }
import ./sizes { Bytes }
import ./weights { weigh, weight_of }

pub type Choices {
  pub limit: Bytes = example.limit,
  pub ignore_under: Bytes = 0,
  pub corrections: Corrections = Corrections {},
  pub readonly decisions: Map<Text, Decision> = Map(),

  // What each accepted change weighed when it was accepted. Earlier pages didn't save this.
  weights: Map<Text, Int> = Map(),

  // The sizes that each decision about a component's size was made on, which they lack too.
  sizes: Map<Text, Resize> = Map(),

  // It's true of whatever was saved without it, until that has been opened.
  pub readonly is_from_earlier_page: Bool = true,
}

pub Choices is Json

data Resize is Json { previous: Bytes, latest: Bytes }

fn resize_of(change: Change, review: Review) -> Resize? {
  :resized(c) = change else return none
  Resize { previous: review.both.previous.bytes[c], latest: review.both.latest.bytes[c] }
}

// An acceptance that its change has outgrown.
pub data Lapse { change: Change, accepted_weight: Int, weight: Int }

// The decisions that a Compare or a correction has ended, all of which the page has to tell of.
pub data Ended { lapses: List<Lapse>, dropped: Int }

pub fn Choices.new() -> Choices { Choices { is_from_earlier_page: false } }

pub fn Choices.decide(edit self, listed: [Change], decision: Decision, review: Review) {
  for change in listed {
    key = change.key(review.both)
    @decisions[key] = decision
    @weights.swap_remove(key)
    if resize_of(change, review) is some(resize) { @sizes[key] = resize }
  }

  if decision == :accepted { @remember_weights(listed, review) }
}

pub fn Choices.take_back(edit self, key: Text) {
  @decisions.swap_remove(key)
  @weights.swap_remove(key)
  @sizes.swap_remove(key)
}

pub fn Choices.clear_decisions(edit self) {
  @decisions.clear()
  @weights.clear()
  @sizes.clear()
}

// The decisions, less any that was made about another change in its component's size. They're saved
// apart from the builds, so after a failed save they can meet builds that they never followed.
pub fn Choices.decisions_for(self, review: Review) -> Map<Text, Decision> {
  claim every key, decision in result { @decisions.get(key) == decision }
  claim every change in review.changes {
    key = change.key(review.both)
    if result.get(key) is some(decision)
        and change is :resized(c)
        and @sizes.get(key) is some(was) {
      (previous, latest) = (review.both.previous.bytes[c], review.both.latest.bytes[c])
      previous == was.previous
        and (decision == :accepted or (latest > previous) == (was.latest > was.previous))
    }
  }

  // A decision on a reference is never left out.
  claim every key, _ in @decisions {
    result.has(key)
      or any change in review.changes { change.key(review.both) == key and change is :resized(_) }
  }

  outdated =
    Set.of(review.changes.filter(it => @is_outdated(it, review)).map(it => it.key(review.both)))
  @decisions.filter((key, _) => not outdated.has(key))
}

fn Choices.is_outdated(self, change: Change, review: Review) -> Bool {
  now = resize_of(change, review) else return false
  key = change.key(review.both)
  was = @sizes.get(key) else return false
  has_turned = (was.latest > was.previous) != (now.latest > now.previous)
  now.previous != was.previous or (has_turned and @decisions.get(key) == :reversed)
}

// An earlier page paired fewer moves, and didn't say when a correction hid a decision. Returns the
// number of decisions that have no change, all of which are kept.
pub fn Choices.follow_earlier_page(edit self, review: Review) -> Int {
  _ = @carry(old_keys.moves(@decisions.keys(), review, @corrections), review, review)
  @is_from_earlier_page = false
  @decisions.size - @keys_in(review).size
}

// Decisions about changes that the new builds don't have are dropped, so that they can't come back
// to life with a later build.
pub fn Choices.follow_builds(edit self, before: Review, after: Review) -> Ended {
  claim @has_none_outgrown(after)
  claim @comes_from(old self, earlier_keys(old @decisions, before, after))

  dropped = @carry(earlier_keys(@decisions, before, after), before, after)
  Ended { lapses: @end_outgrown(after), dropped }
}

// A decision that a correction hides is kept, since another correction can bring its change back.
// Both reviews are of the saved builds, so either can give a weight that wasn't saved.
pub fn Choices.follow_correction(edit self, before: Review, after: Review) -> Ended {
  claim @has_none_outgrown(after)
  claim @comes_from(old self, corrected_keys(old @decisions, before, after))

  dropped = @carry(corrected_keys(@decisions, before, after), before, after)
  @remember_weights(@accepted_in(after), after)
  Ended { lapses: @end_outgrown(after), dropped }
}

// Each decision was made earlier, and has the weight that it had, whatever it's now called.
spec fn Choices.comes_from(self, earlier: Choices, moves: Map<Text, Text>) -> Bool {
  every key, decision in @decisions {
    moves.get(key) is some(earlier_key)
      and earlier.decisions.get(earlier_key) == decision
      and (not earlier.weights.has(earlier_key)
        or @weights.get(key) == earlier.weights.get(earlier_key))
  }
}

// `moves` has each decision's next key, with the key that it has had. Returns how many decisions
// had a change before, and have none after.
fn Choices.carry(edit self, moves: Map<Text, Text>, before: Review, after: Review) -> Int {
  claim @comes_from(old self, moves)

  @remember_weights(@accepted_in(before), before)
  @remember_sizes(before)
  decided = @keys_in(before)
  @weights = moved(@weights, moves)
  @sizes = moved(@sizes, moves)
  @decisions = moved(@decisions, moves)
  @decisions = @decisions_for(after)
  carried = Set.of(@keys_in(after).map(key => moves[key]))
  decided.count(key => not carried.has(key))
}

// The keys of the changes that have a decision.
fn Choices.keys_in(self, review: Review) -> List<Text> {
  in_force = @decisions_for(review)
  review.changes.map(change => change.key(review.both)).filter(key => in_force.has(key))
}

// For each change that inherits a decision, the key that the decision has had. It goes to the same
// change under its new names, or failing that to the one with its old names.
fn earlier_keys(decisions: Map<Text, Decision>, before: Review, after: Review) -> Map<Text, Text> {
  numbers = before.both.numbers_in(after.both)
  new_keys = Map.of(after.changes, change => (change, change.key(after.both)))

  var found = Map<Text, Text>(), left = Set.of(decisions.keys())
  for change in before.changes {
    key = change.key(before.both)
    if left.has(key) and change.renumbered(numbers) is some(same) and new_keys.has(same) {
      found[new_keys[same]] = key
      left.swap_remove(key)
    }
  }

  for _, key in new_keys {
    if left.has(key) and not found.has(key) { found[key] = key }
  }

  found
}

// The same for a correction. A decision whose change has gone waits under that change's lasting
// key.
fn corrected_keys(
  decisions: Map<Text, Decision>,
  before: Review,
  after: Review,
) -> Map<Text, Text> {
  later = Map.of(after.changes, it => (it.key(after.both), it.lasting_key(after.both)))
  var found = Map.of(decisions.keys(), key => (key, key))
  for change in before.changes {
    (key, lasting) = (change.key(before.both), change.lasting_key(before.both))

    // A decision about a component's size ends if another partner gives it another change in size.
    if change is :resized(_) and later.get(key) is some(other) and other != lasting {
      found.swap_remove(key)
    }

    rekey(edit found, key, lasting)
  }

  for key, lasting in later { rekey(edit found, lasting, key) }
  found
}

fn rekey(edit moves: Map<Text, Text>, from: Text, to: Text) {
  if moves.swap_remove(from) is some(earlier_key) {
    moves[to] = earlier_key
  } else {
    moves.swap_remove(to)
  }
}

fn moved<T: Copy + Equal>(saved: Map<Text, T>, moves: Map<Text, Text>) -> Map<Text, T> {
  claim every key, earlier_key in moves { result.get(key) == saved.get(earlier_key) }
  claim every key, _ in result { moves.has(key) }

  var found = Map<Text, T>()
  for key, earlier_key in moves { found[key] = saved.get(earlier_key) else continue }
  found
}

fn Choices.accepted_in(self, review: Review) -> List<Change> {
  review.changes.filter(change => @decisions.get(change.key(review.both)) == :accepted)
}

// A weight that's remembered already stays, so that small steps of growth add up.
fn Choices.remember_weights(edit self, accepted: [Change], review: Review) {
  claim identical(@decisions, old @decisions)
  claim every key, weight in old @weights { @weights.get(key) == weight }

  unweighed = accepted.filter(change => not @weights.has(change.key(review.both)))
  for at, weight in weigh(unweighed, review) { @weights[unweighed[at].key(review.both)] = weight }
}

// A decision that was saved with no sizes has those of the saved builds.
fn Choices.remember_sizes(edit self, review: Review) {
  for change in review.changes {
    resize = resize_of(change, review) else continue
    key = change.key(review.both)
    if @decisions.has(key) { _ = @sizes.get_or_insert(key, resize) }
  }
}

// An acceptance only lacks a weight if the builds that it was saved with didn't have its change.
fn Choices.accepted_weight(self, key: Text) -> Int { @weights.get(key) else 0 }

spec fn has_outgrown(weight: Int, accepted_weight: Int) -> Bool {
  weight > 0 and 10 * weight > 11 * accepted_weight
}

spec fn Choices.has_none_outgrown(self, review: Review) -> Bool {
  every change in review.changes {
    key = change.key(review.both)
    @decisions.get(key) != :accepted
      or not has_outgrown(weight_of(change, review), @accepted_weight(key))
  }
}

spec fn Choices.keeps_weights_of(self, earlier: Choices) -> Bool {
  every key, weight in earlier.weights {
    if @decisions.has(key) { @weights.get(key) == weight }
  }
}

spec fn Choices.is_true_lapse(self, lapse: Lapse, review: Review) -> Bool {
  key = lapse.change.key(review.both)
  @decisions.get(key) == :accepted
    and lapse.accepted_weight == @accepted_weight(key)
    and lapse.weight == weight_of(lapse.change, review)
    and has_outgrown(lapse.weight, lapse.accepted_weight)
}

// The heaviest change comes first.
fn Choices.end_outgrown(edit self, review: Review) -> List<Lapse> {
  claim @has_none_outgrown(review)
  claim @keeps_weights_of(old self)
  claim every key, decision in @decisions { (old @decisions).get(key) == decision }

  // Nothing else is taken back, and each lapse is reported with its true weights.
  claim every key, decision in old @decisions {
    @decisions.get(key) == decision or any lapse in result { lapse.change.key(review.both) == key }
  }

  claim every lapse in result { (old self).is_true_lapse(lapse, review) }

  accepted = @accepted_in(review)
  var lapses = List<Lapse>()
  for at, weight in weigh(accepted, review) {
    invariant every change in accepted[..at] {
      not has_outgrown(weight_of(change, review), @accepted_weight(change.key(review.both)))
        or any lapse in lapses { lapse.change == change }
    }

    invariant every lapse in lapses { @is_true_lapse(lapse, review) }

    accepted_weight = @accepted_weight(accepted[at].key(review.both))
    if weight > 0 and weight - accepted_weight / 10 > accepted_weight {
      lapses.push(Lapse { change: accepted[at], accepted_weight, weight })
    }
  }

  ended = Set.of(lapses.map(lapse => lapse.change.key(review.both)))
  @decisions.retain((key, _) => not ended.has(key))
  @weights.retain((key, _) => not ended.has(key))
  lapses.sorted_by(lapse => -lapse.weight)
}
