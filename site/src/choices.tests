import ./builders { named, plan_of, plan_with, review_of }
import ./sketch { Renaming, Sketch, SketchedCorrection, Slot }
import ./slow_models { plain_subject, plain_weight, superseded }

// Bytes are in hundredths of what they were, so that a change often grows by about a tenth.
type Percent = Int where 80 <= it <= 130

type Step =
  | decide(picks: u64, decision: Decision)
  | take_back(pick: u8)
  | scale(Slot, Percent)
  | move_on(Slot)
  | rewire(from: Slot, to: Slot, at: Slot)
  | rename(Slot, Renaming)
  | correct(SketchedCorrection)

fn Sketch.rebuild(edit self, step: Step) {
  match step {
    :scale(slot, percent) => {
      bytes = @bytes(slot, :latest) * percent / 100
      @components[slot].latest_bytes = u16(min(bytes, 65_535))
      @components[slot].is_resized = true
    }
    :move_on(slot) => {
      (was, now) = (@bytes(slot, :previous), @bytes(slot, :latest))
      @components[slot].previous_bytes = u16(now)
      @components[slot].latest_bytes = u16((2 * now - was).clamp(0, 65_535))
    }
    :rewire(from, to, at) => (@references[at].from, @references[at].to) = (from, to)
    :rename(slot, renaming) => @components[slot].renaming = renaming
    :correct(correction) => @corrected.push(correction)
    else => panic("a decision leaves the builds alone")
  }
}

// `made_on` tells one decision from another, by the key that its change had and the step.
data Remembered { decision: Decision, weight: Int, sizes: (Int, Int)?, made_on: (Text, Int) }

fn sizes_of(change: Change, review: Review) -> (Int, Int)? {
  :resized(c) = change else return none
  (Int(review.both.previous.bytes[c]), Int(review.both.latest.bytes[c]))
}

fn is_plainly_outdated(decision: Decision, earlier: (Int, Int)?, later: (Int, Int)?) -> Bool {
  (some((had, got)), some((was, now))) = (earlier, later) else return false
  was != had or (decision == :reversed and (got - had) * (now - was) < 0)
}

fn in_force(model: Map<Text, Remembered>, review: Review) -> List<Remembered> {
  review.changes.filter_map(change => model.get(change.key(review.both)))
}

fn key_words(change: Change, review: Review) -> List<Text> {
  change.key(review.both).words().list().map(word => Text(word))
}

// A change's key, with each component named as the previous build names it, if that has it.
fn plain_identity(change: Change, review: Review) -> List<Text> {
  key_words(change, review).map(word => {
    at = review.latest.components.find_where(it => it.name == word) else return copy word
    was = review.pairing.partners[at] else return "new {word}"
    copy review.previous.components[was].name
  })
}

// A decision goes to the same change, whatever that's now called, or else keeps to its name.
fn plainly_carried(
  take model: Map<Text, Remembered>,
  before: Review,
  after: Review,
) -> Map<Text, Remembered> {
  var carried = Map<Text, Remembered>()
  for change in after.changes {
    identity = plain_identity(change, after)
    earlier = before.changes.first_where(it => plain_identity(it, before) == identity) else continue
    carried[change.key(after.both)] = model.swap_remove(earlier.key(before.both)) else continue
  }

  for change in after.changes {
    key = change.key(after.both)
    _ = carried.get_or_insert(key, model.get(key) else continue)
  }

  carried
}

// A correction only changes what a decision is called. One with no change waits for that to return.
fn plainly_corrected(
  model: Map<Text, Remembered>,
  before: Review,
  after: Review,
) -> Map<Text, Remembered> {
  var waiting = Map<Text, Remembered>()
  for key, remembered in model {
    change = before.changes.first_where(it => it.key(before.both) == key)
    waiting[change.map(it => plain_subject(it, before)) else key] = remembered
  }

  for subject in superseded(before, after) { waiting.swap_remove(subject) }

  var corrected = Map<Text, Remembered>()
  for subject, remembered in waiting {
    change = after.changes.first_where(it => plain_subject(it, after) == subject)
    corrected[change.map(it => it.key(after.both)) else subject] = remembered
  }

  corrected
}

test "an acceptance lasts until its change outgrows it, and a reversal as long as its change" (
  first: Sketch,
  steps: [Step; 12],
) {
  var sketch = copy first, review = sketch.review()
  var choices = Choices {}, model = Map<Text, Remembered>()
  for turn, step in steps {
    match step {
      :decide(picks, decision) => for at, change in review.changes {
        if (picks >> (at % 64)) & 1 == 1 { continue }
        choices.decide([change], decision, review)
        model[change.key(review.both)] = Remembered {
          decision,
          weight: plain_weight(change, review),
          sizes: sizes_of(change, review),
          made_on: (change.key(review.both), turn),
        }
      }
      :take_back(pick) => if model.keys().get(pick) is some(key) {
        choices.take_back(key)
        model.swap_remove(key)
      }
      else => {
        before = copy review
        sketch.rebuild(step)
        review = sketch.review()
        decided = in_force(model, before)
        ended = if step is :correct(_) {
          model = plainly_corrected(model, before, review)
          choices.follow_correction(before, review)
        } else {
          model = plainly_carried(model, before, review)
          choices.follow_builds(before, review)
        }

        for change in review.changes {
          key = change.key(review.both)
          was = model.get(key) else continue
          if is_plainly_outdated(was.decision, was.sizes, sizes_of(change, review)) {
            model.swap_remove(key)
          }
        }

        expect ended.dropped == decided.count(it => not in_force(model, review).has(it))

        for change in review.changes {
          key = change.key(review.both)
          was = model.get(key) else continue
          weight = plain_weight(change, review)
          if was.decision == :accepted and weight > 0 and 10 * weight > 11 * was.weight {
            model.swap_remove(key)
          }
        }
      }
    }

    plan = plan_with(choices, review)
    for change in review.changes {
      expect plan.decisions.get(change) == model.get(change.key(review.both))?.decision
    }
  }
}

test "a decision follows its change through any renames, and lands on no other" (
  sketch: Sketch,
  renamings: [Renaming; 8],
  picks: u64,
) {
  var rebuilt = copy sketch
  for slot, renaming in renamings { rebuilt.components[slot].renaming = renaming }
  (before, after) = (sketch.review(), rebuilt.review())
  decided = plan_of(before, picks).decisions
  var choices = Choices {}
  for change, decision in decided { choices.decide([change], decision, before) }
  _ = choices.follow_builds(before, after)

  kept = plan_with(choices, after).decisions
  expect choices.decided.size == kept.size and kept.size <= decided.size
  for change in after.changes {
    same =
      decided.keys().first_where(it => plain_identity(it, before) == plain_identity(change, after))
    if same is some(earlier) {
      (was, weight) = (plain_weight(earlier, before), plain_weight(change, after))
      has_lapsed = decided[earlier] == :accepted and weight > 0 and 10 * weight > 11 * was
      is_outdated =
        is_plainly_outdated(decided[earlier], sizes_of(earlier, before), sizes_of(change, after))
      expect kept.get(change)
        == if has_lapsed or is_outdated { none } else { some(decided[earlier]) }
    }

    if kept.get(change) is some(decision) {
      expect decided.any((it, made) => made == decision and is_alike(it, before, change, after))
    }
  }
}

// Whether each component of two changes has the same name, or the same previous name.
fn is_alike(earlier: Change, before: Review, later: Change, after: Review) -> Bool {
  (was, now) = (key_words(earlier, before), key_words(later, after))
  (had, has) = (plain_identity(earlier, before), plain_identity(later, after))
  was.size == now.size and every at in 0..was.size { was[at] == now[at] or had[at] == has[at] }
}

type Hundreds = Int where 1 <= it <= 4
data Release { previous: Hundreds, latest: Hundreds, has_new_hash: Bool, decision: Decision? }

fn Release.review(self, number: Int) -> Review {
  name = if @has_new_hash { "pay.{number}.js" } else { "pay.js" }
  review_of("app 1 -> pay.js\npay.js {@previous}00", "app 1 -> {name}\n{name} {@latest}00")
}

test "release after release, a team is only asked to go the way that the developer chose" (
  releases: [Release; 8],
) {
  var choices = Choices {}, review = review_of("app 1", "app 1")
  var is_trim = false
  for number, release in releases {
    before = replace(edit review, release.review(number))
    _ = choices.follow_builds(before, review)
    if release.decision is some(decision) {
      choices.decide(review.changes, decision, review)
      is_trim = release.latest > release.previous
    }

    saving = review.both.latest.size - plan_with(choices, review).projected.size
    expect if is_trim { saving >= 0 } else { saving <= 0 }
  }
}

test "release after release, a decision never settles on a size that the developer didn't see" (
  releases: [Release; 8],
) {
  var choices = Choices {}, review = review_of("app 1", "app 1")
  var seen: Release? = none
  for number, release in releases {
    before = replace(edit review, release.review(number))
    had = plan_with(choices, before).decisions.size
    ended = choices.follow_builds(before, review)
    plan = plan_with(choices, review)
    expect plan.decisions.size + ended.dropped + ended.lapses.size == had

    if plan.decisions.values() is [decision] {
      decided_on = seen else panic("a decision was made")
      expect decision == decided_on.decision and release.previous == decided_on.previous
      if decision == :accepted {
        expect release.latest <= max(decided_on.latest, decided_on.previous)
      }
    }

    if release.decision is some(decision) and not review.changes.is_empty() {
      choices.decide(review.changes, decision, review)
      seen = release
    }
  }
}

// Each lapse as its title and its two weights.
fn described(lapses: [Lapse], review: Review) -> List<Text> {
  lapses.map(it => "{it.change.title(review.both)} {it.accepted_weight} {it.weight}")
}

fn lapses_after_accepting(key: Str, previous: Str, latest: Str, next: Str) -> List<Text> {
  (before, after) = (review_of(previous, latest), review_of(previous, next))
  var choices = Choices {}
  choices.decide(named(before.both, [key]).keys(), :accepted, before)
  described(choices.follow_builds(before, after).lapses, after)
}

test "a new component's own reference weighs what it alone keeps" {
  chat = "app 1 -> chat\nchat 5 -> emoji, fonts\nemoji 100 -> fonts"
  latest = "{chat}, art\nfonts 9000\nart 400"
  key = "added chat → emoji"
  expect lapses_after_accepting(key, "app 1", latest, "{chat}, art\nfonts 99000\nart 450") == []
  expect lapses_after_accepting(key, "app 1", latest, "{chat}, art\nfonts 9000\nart 451")
    == ["chat → emoji 500 551"]
}

test "an accepted saving only lapses once it has become growth" {
  expect lapses_after_accepting("resized app", "app 100", "app 10", "app 99") == []
  expect lapses_after_accepting("resized app", "app 100", "app 10", "app 101") == ["app -90 1"]
}

test "a decision stays with its component when two of them swap names" {
  previous = "app 1 -> a-1, a-2\na-1 100\na-2 5000"
  before = review_of(previous, "app 1 -> a-3, a-4\na-3 110\na-4 5100")
  after = review_of(previous, "app 1 -> a-3, a-4\na-4 110\na-3 5100")
  var choices = Choices {}
  choices.decide(named(before.both, ["resized a-3"]).keys(), :reversed, before)
  expect choices.follow_builds(before, after).lapses == []
    and choices.decided.keys() == ["resized a-4"]
}

test "a decision keeps to its name when the previous build has moved on too" {
  before = review_of("app 1 -> pay-1\npay-1 100", "app 1 -> pay-2\npay-2 110")
  (latest, kept) = each(("pay-2", 1), ("pay-3", 0))
  after = review_of("app 1 -> pay-0\npay-0 100", "app 1 -> {latest}\n{latest} 110")
  var choices = Choices {}
  choices.decide(before.changes, :accepted, before)
  expect choices.follow_builds(before, after) == Ended { lapses: [], dropped: 1 - kept }
  expect choices.decided.size == kept
}
