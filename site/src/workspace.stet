// The page's state: what the developer has pasted and chosen, and all that follows from it.
import storage
import extra/undo
import ./agenda { Agenda }
import ./announcements
import ./build { Build }
import ./changes { Change }
import ./choices { Choices, Ended }
import ./decisions
import ./owners
import ./pasted { Pasted, example_builds, read_saved }
import ./plan { Decision, Plan }
import ./renames { Corrections, Names }
import ./review { Review }
import ./rules
import ./saved_choices { SavedChoices }
import ./sizes { Bytes }
import ./small { Small }
import ./source { Source }
import ./weights

// What Undo goes back to. Steps share what was compared, which can be large.
data Work { compared: Frozen<Pasted>, choices: Choices }

// The builds can be large and seldom change, so they're saved apart from the choices. Their slot
// was named before there were reports or rules.
live compared_slot = storage.slot(
  "listings",
  example_builds,
  from_text: read_saved,
  on.outside_change: @history.clear(),
)

live choices_slot =
  storage.slot("choices", SavedChoices(Choices {}), on.outside_change: @history.clear())

var history = undo.History<Work>.new()

pub live compared = @compared_slot.value
live frozen_compared = Frozen.of(@compared)
pub live is_example = @compared.has_builds_of(example_builds)
live chosen = @choices_slot.value.choices()
pub live limit = @chosen.limit
pub live ignore_under = @chosen.ignore_under
pub live corrections = @chosen.corrections
live decisions_in_force = decisions.in_force(@chosen.decided, @review)

live team_rules = rules.parse(@compared.rules) catch _ { panic("saved rules are readable") }
live previous_build = owners.with_teams(build_in(@compared.previous_source()), @team_rules)
live latest_build = owners.with_teams(build_in(@compared.latest_source()), @team_rules)
pub live review = Review(@previous_build, @latest_build, @corrections)
pub live plan = Plan(@review, @decisions_in_force)

// Finding the stakes can take a search for each reference that has changed, so it's only done once
// there's a size, and isn't done again for each decision.
live stakes = weights.stakes_in(@review)

pub live small = if @ignore_under == 0 {
  Small()
} else {
  Small.under(@ignore_under, @stakes, @plan.reversed)
}

pub live agenda = Agenda(@review, @plan, @small)

pub live can_undo = @history.can_undo()
pub live can_redo = @history.can_redo()

task upgrade_old_save {
  if not @choices_slot.value.has_old_keys { return }
  current = @review
  hidden = @choices_slot.change(it => it.upgrade_keys(current))
  announcements.opened_old_save(hidden)
}

fn build_in(given: Source) -> Build {
  :readable(build) = given.reading() else panic("saved builds are readable")
  build
}

pub fn compare(next: Pasted) {
  @history.record(current_work())
  ended = replace_compared(next)
  announcements.compared(ended, @plan.decisions.size, @review.both)
}

fn replace_compared(next: Pasted) -> Ended {
  // Rules only move work between teams, so even the decisions that a correction hides are kept.
  if next.has_builds_of(@compared) {
    @compared_slot.set(next)
    return Ended { lapses: [], dropped: 0 }
  }

  before = copy @review
  @compared_slot.set(next)
  after = @review
  change_choices(it => it.follow_builds(before, after))
}

// A correction, and the decisions that it ends, are one step to undo.
fn correct(make_change: pure fn(edit Corrections)) {
  work = current_work()
  before = copy @review
  change_choices(it => make_change(edit it.corrections))
  after = @review
  ended = change_choices(it => it.follow_correction(before, after))
  announcements.corrected(ended, @review.both)
  if @chosen != work.choices { @history.record(work) }
}

fn change_choices<R: Owned>(make_change: pure fn(edit Choices) -> R) -> R {
  @choices_slot.change(saved => saved.change(make_change))
}

fn current_work() -> Work { Work { compared: @frozen_compared, choices: @chosen } }

fn restore(work: Work) {
  if work.compared.value != @compared { @compared_slot.set(work.compared.value) }
  @choices_slot.change(saved => saved.set(work.choices))
}

// Makes one step that can be undone.
fn choose(make_change: pure fn(edit Choices)) {
  before = current_work()
  change_choices(make_change)
  if @chosen != before.choices { @history.record(before) }
}

pub fn undo_step() {
  var work = current_work()
  if @history.undo(edit work) { restore(work) }
}

pub fn redo_step() {
  var work = current_work()
  if @history.redo(edit work) { restore(work) }
}

pub fn set_limit(bytes: Bytes) { choose(it => it.limit = bytes) }

pub fn set_ignore_under(bytes: Bytes) { choose(it => it.ignore_under = bytes) }

pub fn pair(names: Names) { correct(it => it.pair(names)) }

pub fn unpair(names: Names) { correct(it => it.unpair(names)) }

// Making the same decision again takes it back.
pub fn toggle(change: Change, decision: Decision) {
  if @plan.decisions.get(change) != decision { return decide_all([change], decision) }
  key = change.key(@review.both)
  choose(it => it.take_back(key))
}

pub fn decide_all(listed: [Change], decision: Decision) {
  current = @review
  choose(it => it.decide(listed, decision, current))
}

pub fn clear_decisions() { choose(it => it.clear_decisions()) }
