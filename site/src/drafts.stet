// The listings as they're being edited. They only replace the saved ones once both can be read, so
// the rest of the page always has two builds to show.
import router
import storage
import extra/code_view
import widgets/toasts
import ./build { Build }
import ./guesses
import ./metafile
import ./navigation
import ./owners
import ./renames { Pairing }
import ./rules { Rule }
import ./source { Reading }
import ./teamless { Teamless }
import ./workspace { Listings }

pub table Side | label: Str {
  previous     | "Previous build"
  latest       | "Latest build"
}

// Each tab has edits of its own, which outlast a reload.
live saved_edits = storage.slot<Listings?>("edits", none, area: :session)
var listings = @saved_edits.value else workspace.listings
var started_from = workspace.listings

live previous_text = @listings.previous
live latest_text = @listings.latest
live previous_reading = source.read_text(@previous_text)
live latest_reading = source.read_text(@latest_text)

pub live rules_text = @listings.rules
live team_rules: List<Rule>? = rules.parse(@rules_text) catch _ { none }
pub live rule_problems = rules.problems_in(@rules_text)
live previous_with_teams = with_teams(@previous_reading)
live latest_with_teams = with_teams(@latest_reading)

live pairing: Pairing? = if @previous_reading is :readable(previous)
    and @latest_reading is :readable(latest) {
  renames.pair_up(previous, latest, workspace.corrections)
} else {
  none
}

live teamless_in_both: (Teamless, Teamless)? = count_teamless()

live ways_in: List<Size> = if @previous_reading is :readable(previous)
    and @latest_reading is :readable(latest) {
  guesses.ways_into_circles(previous, latest, workspace.corrections)
} else {
  []
}

pub live has_edits = @listings != workspace.listings
pub live can_compare = @previous_with_teams is not none and @latest_with_teams is not none

fn with_teams(reading: Reading) -> Build? {
  :readable(build) = reading else return none
  owners.with_teams(build, try @team_rules)
}

fn count_teamless() -> (Teamless, Teamless)? {
  (previous, latest) = (try @previous_with_teams, try @latest_with_teams)
  if teamless.depends_on_renames(previous, latest) {
    teamless.in_both(previous, latest, try @pairing)
  } else {
    teamless.in_both(previous, latest, renames.namesakes(previous, latest))
  }
}

// There's no count while a rule is bad.
pub fn teamless_in(side: Side) -> Teamless? {
  match side {
    :previous => @teamless_in_both?.0 else teamless.in_one(try @previous_with_teams)
    :latest => @teamless_in_both?.1 else teamless.in_one(try @latest_with_teams)
  }
}

pub fn text_of(side: Side) -> Text {
  if side == :previous { @previous_text } else { @latest_text }
}

pub fn reading_of(side: Side) -> Reading {
  if side == :previous { @previous_reading } else { @latest_reading }
}

pub fn warnings_about(side: Side, build: Build) -> List<Text> {
  lasting: List<Size> = if side == :previous { [] } else { @ways_in }
  guesses.about(build, lasting, is_report: metafile.is_report(text_of(side)))
}

// Another tab may save other builds. The fields follow it, unless they have edits to lose.
task follow_saved_listings {
  restart on workspace.listings

  if @listings == @started_from { show_saved_listings() }
}

fn show_saved_listings() {
  @listings = workspace.listings
  @started_from = workspace.listings
}

task save_edits {
  restart on @listings, @has_edits

  edits: Listings? = if @has_edits { @listings } else { none }
  if edits != @saved_edits.value { @saved_edits.set(edits) }
}

task ask_before_closing {
  run while @has_edits

  await router.ask_before_leaving("Leave without comparing your edits?")
}

// This view is here because only a var's own file can tie a field to it.
pub view Field(side: Side, marks: [code_view.Mark]) {
  match side {
    :previous => <code_view.CodeField
      aria-label={side.label}
      value={edit @listings.previous}
      marks={marks}
    />
    :latest => <code_view.CodeField
      aria-label={side.label}
      value={edit @listings.latest}
      marks={marks}
    />
  }
}

pub view RulesField(marks: [code_view.Mark]) {
  <code_view.CodeField aria-label="Team rules" value={edit @listings.rules} marks={marks}/>
}

pub action open_file(side: Side, file: File) {
  queue if running

  if await Files.read_text(file) is some(text) {
    replace_fields(match side {
      :previous => Listings { ..@listings, previous: text }
      :latest => Listings { ..@listings, latest: text }
    })
  } else {
    toasts.show("That file couldn't be read as text.", kind: :error)
  }
}

pub fn clear() {
  replace_fields(Listings { previous: "", latest: "", rules: @listings.rules })
}

pub fn fill_in_example() {
  replace_fields(Listings { ..workspace.example_listings, rules: @listings.rules })
}

pub fn discard() {
  replace_fields(workspace.listings)
  @started_from = workspace.listings
}

// A field's own undo doesn't cover this, so it offers a way back to any text that isn't saved.
action replace_fields(next: Listings) {
  overlap if running

  before = copy @listings
  @listings = next
  is_lost = is_only_copy(before.previous, [next.previous, workspace.listings.previous])
    or is_only_copy(before.latest, [next.latest, workspace.listings.latest])
    or is_only_copy(before.rules, [next.rules, workspace.listings.rules])
  if is_lost and await toasts.show_with_button("Your edits were replaced.", "Put them back") {
    replace_fields(before)
  }
}

fn is_only_copy(text: Str, others: [Text]) -> Bool { not text.is_blank() and not others.has(text) }

pub fn compare() {
  if not @can_compare { return }
  if @has_edits {
    decided = workspace.plan.decisions.size
    lapsed = workspace.set_listings(@listings)
    kept = workspace.plan.decisions.size
    if kept > 0 {
      toasts.show("Kept {kept.with_noun("earlier decision", "earlier decisions")}.")
    }

    if kept + lapsed < decided {
      dropped = (decided - kept - lapsed).with_noun("decision", "decisions")
      toasts.show("Dropped {dropped} about other changes. Undo goes back to the earlier builds.")
    }
  }

  show_saved_listings()
  navigation.show(:changes)
}
