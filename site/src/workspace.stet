// The page's state: what the developer has pasted and chosen, and all that follows from it.
import json { Json }
import storage
import extra/undo
import ./agenda { Agenda }
import ./announcements
import ./build { Build }
import ./changes { Change }
import ./choices { Choices, Ended }
import ./decisions
import ./digest { Digest }
import ./example
import ./old_saves
import ./owners
import ./plan { Decision, Plan }
import ./renames { Corrections, Names }
import ./review { Review }
import ./rules
import ./saved_choices { SavedChoices }
import ./sizes { Bytes }
import ./small { Small }
import ./source { Source }
import ./weights

pub data Listings is Json {
  previous: Text,
  latest: Text,
  rules: Text = "",
  previous_digest: Digest? = none,
  latest_digest: Digest? = none,
}

pub fn Listings.new(take previous: Source, take latest: Source, rules_text: Str) -> Listings {
  Listings {
    previous: previous.text,
    latest: latest.text,
    rules: rules_text,
    previous_digest: previous.digest,
    latest_digest: latest.digest,
  }
}

pub fn Listings.previous_source(self) -> Source {
  Source { text: @previous, digest: @previous_digest }
}

pub fn Listings.latest_source(self) -> Source { Source { text: @latest, digest: @latest_digest } }

fn Listings.has_builds_of(self, other: Listings) -> Bool {
  @previous_source() == other.previous_source() and @latest_source() == other.latest_source()
}

// What Undo goes back to. Steps share their listings, which can be large.
data Work { listings: Frozen<Listings>, choices: Choices }

pub const example_listings = Listings { previous: example.previous, latest: example.latest }

// The listings can be large and seldom change, so they're saved apart from the choices.
live listings_slot = storage.slot(
  "listings",
  example_listings,
  from_text: readable_listings,
  on.outside_change: @history.clear(),
)

live choices_slot =
  storage.slot("choices", SavedChoices(Choices {}), on.outside_change: @history.clear())

var history = undo.History<Work>.new()

pub live listings = @listings_slot.value
live frozen_listings = Frozen.of(@listings)
pub live is_example = @listings.has_builds_of(example_listings)
live chosen = @choices_slot.value.choices()
pub live limit = @chosen.limit
pub live ignore_under = @chosen.ignore_under
pub live corrections = @chosen.corrections
live decisions_in_force = decisions.in_force(@chosen.decided, @review)

live team_rules = rules.parse(@listings.rules) catch _ { panic("saved rules are readable") }
live previous_build = owners.with_teams(build_in(@listings.previous_source()), @team_rules)
live latest_build = owners.with_teams(build_in(@listings.latest_source()), @team_rules)
pub live review = Review(@previous_build, @latest_build, @corrections)
pub live plan = Plan(@review, @decisions_in_force)

// Finding the stakes can take a search for each reference that has changed, so it's only done once
// there's a size, and isn't done again for each decision.
live stakes = weights.stakes_in(@review)

pub live small = if @ignore_under == 0 {
  Small()
} else {
  Small.under(@ignore_under, @stakes, @plan.reversed)
}

pub live agenda = Agenda(@review, @plan, @small)

pub live can_undo = @history.can_undo()
pub live can_redo = @history.can_redo()

task upgrade_old_save {
  if not @choices_slot.value.has_old_keys { return }
  current = @review
  hidden = @choices_slot.change(it => it.upgrade_keys(current))
  announcements.opened_old_save(hidden)
}

// What's saved may have been written by hand, or by another version of the page.
fn readable_listings(saved: Str) -> Listings? {
  found = try json.try_decode<Listings>(saved)
  _ = rules.parse(found.rules) catch _ { return none }
  Listings(try readable(found.previous_source()), try readable(found.latest_source()), found.rules)
}

fn readable(take saved: Source) -> Source? {
  if saved.is_readable() { saved } else { old_saves.as_listing(saved) }
}

fn build_in(given: Source) -> Build {
  :readable(build) = given.reading() else panic("saved listings are readable")
  build
}

pub fn compare(next: Listings) {
  @history.record(current_work())
  ended = replace_listings(next)
  announcements.compared(ended, @plan.decisions.size, @review.both)
}

fn replace_listings(next: Listings) -> Ended {
  // Rules only move work between teams, so even the decisions that a correction hides are kept.
  if next.has_builds_of(@listings) {
    @listings_slot.set(next)
    return Ended { lapses: [], dropped: 0 }
  }

  before = copy @review
  @listings_slot.set(next)
  after = @review
  change_choices(it => it.follow_builds(before, after))
}

// A correction, and the decisions that it ends, are one step to undo.
fn correct(make_change: pure fn(edit Corrections)) {
  work = current_work()
  before = copy @review
  change_choices(it => make_change(edit it.corrections))
  after = @review
  ended = change_choices(it => it.follow_correction(before, after))
  announcements.corrected(ended, @review.both)
  if @chosen != work.choices { @history.record(work) }
}

fn change_choices<R: Owned>(make_change: pure fn(edit Choices) -> R) -> R {
  @choices_slot.change(saved => saved.change(make_change))
}

fn current_work() -> Work { Work { listings: @frozen_listings, choices: @chosen } }

fn restore(work: Work) {
  if work.listings.value != @listings { @listings_slot.set(work.listings.value) }
  change_choices(it => it = work.choices)
}

// Makes one step that can be undone.
fn choose(make_change: pure fn(edit Choices)) {
  before = current_work()
  change_choices(make_change)
  if @chosen != before.choices { @history.record(before) }
}

pub fn undo_step() {
  var work = current_work()
  if @history.undo(edit work) { restore(work) }
}

pub fn redo_step() {
  var work = current_work()
  if @history.redo(edit work) { restore(work) }
}

pub fn set_limit(bytes: Bytes) { choose(it => it.limit = bytes) }

pub fn set_ignore_under(bytes: Bytes) { choose(it => it.ignore_under = bytes) }

pub fn pair(names: Names) { correct(it => it.pair(names)) }

pub fn unpair(names: Names) { correct(it => it.unpair(names)) }

// Making the same decision again takes it back.
pub fn toggle(change: Change, decision: Decision) {
  if @plan.decisions.get(change) != decision { return decide_all([change], decision) }
  key = change.key(@review.both)
  choose(it => it.take_back(key))
}

pub fn decide_all(listed: [Change], decision: Decision) {
  current = @review
  choose(it => it.decide(listed, decision, current))
}

pub fn clear_decisions() { choose(it => it.clear_decisions()) }
