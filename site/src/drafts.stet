// The builds and rules as they're being edited. They only replace the saved ones once all can be
// read, so the rest of the page always has two builds to show.
import router
import storage
import extra/code_view
import ./announcements
import ./build { Build }
import ./guesses
import ./navigation
import ./owners
import ./pasted { Pasted, example_builds }
import ./renames { Pairing }
import ./rules { Rule }
import ./source { Reading, Source }
import ./teamless { Teamless }
import ./workspace

pub table Side | label: Str {
  previous     | "Previous build"
  latest       | "Latest build"
}

const digest_note =
  "A large report was read here, and its text isn't kept.\nPaste or open another to replace it."

// Each tab has edits of its own, which outlast a reload.
live saved_edits = storage.slot<Pasted?>("edits", none, area: :session)
var fields = @saved_edits.value else workspace.compared
var started_from = workspace.compared

live previous_source = @fields.previous_source()
live latest_source = @fields.latest_source()
live previous_reading = @previous_source.reading()
live latest_reading = @latest_source.reading()

pub live rules_text = @fields.rules
live team_rules: List<Rule>? = rules.parse(@rules_text) catch _ { none }
pub live rule_problems = rules.problems_in(@rules_text)
live previous_with_teams = with_teams(@previous_reading)
live latest_with_teams = with_teams(@latest_reading)

live pairing: Pairing? = if @previous_reading is :readable(previous)
    and @latest_reading is :readable(latest) {
  renames.pair_up(previous, latest, workspace.corrections)
} else {
  none
}

live teamless_in_both: (Teamless, Teamless)? = count_teamless()

live ways_in: List<Size> = if @previous_reading is :readable(previous)
    and @latest_reading is :readable(latest) {
  guesses.ways_into_circles(previous, latest, workspace.corrections)
} else {
  []
}

pub live has_edits = @fields != workspace.compared
pub live can_compare = @previous_with_teams is not none and @latest_with_teams is not none

fn with_teams(reading: Reading) -> Build? {
  :readable(build) = reading else return none
  owners.with_teams(build, try @team_rules)
}

fn count_teamless() -> (Teamless, Teamless)? {
  (previous, latest) = (try @previous_with_teams, try @latest_with_teams)
  if teamless.depends_on_renames(previous, latest) {
    teamless.in_both(previous, latest, try @pairing)
  } else {
    teamless.in_both(previous, latest, renames.namesakes(previous, latest))
  }
}

// There's no count while a rule is bad.
pub fn teamless_in(side: Side) -> Teamless? {
  match side {
    :previous => @teamless_in_both?.0 else teamless.in_one(try @previous_with_teams)
    :latest => @teamless_in_both?.1 else teamless.in_one(try @latest_with_teams)
  }
}

pub fn source_of(side: Side) -> Source {
  if side == :previous { @previous_source } else { @latest_source }
}

pub fn reading_of(side: Side) -> Reading {
  if side == :previous { @previous_reading } else { @latest_reading }
}

pub fn warnings_about(side: Side, build: Build) -> List<Text> {
  lasting: List<Size> = if side == :previous { [] } else { @ways_in }
  guesses.about(build, lasting, is_report: source_of(side).is_report())
}

// Another tab may save other builds. The fields follow it, unless they have edits to lose.
task follow_compared {
  restart on workspace.compared

  if @fields == @started_from { show_compared() }
}

fn show_compared() {
  @fields = workspace.compared
  @started_from = workspace.compared
}

task save_edits {
  restart on @fields, @has_edits

  edits: Pasted? = if @has_edits { @fields } else { none }
  if edits != @saved_edits.value { @saved_edits.set(edits) }
}

task ask_before_closing {
  run while @has_edits

  await router.ask_before_leaving("Leave without comparing your edits?")
}

// This view is here because only a var's own file can tie a field to it.
pub view Field(side: Side, marks: [code_view.Mark]) {
  live placeholder = if source_of(side).is_digest() { digest_note } else { "" }

  // A large report never gets into the field, which would take many seconds to lay it out.
  fn intercept(event: TextEvent) {
    if not source.is_large_report(event.text) { return }
    event.prevent_default()
    replace_side(side, event.text)
  }

  match side {
    :previous => <code_view.CodeField
      aria-label={side.label}
      placeholder={@placeholder}
      value={edit @fields.previous}
      marks={marks}
      on.paste={intercept(event)}
      on.beforeinput={intercept(event)}
    />
    :latest => <code_view.CodeField
      aria-label={side.label}
      placeholder={@placeholder}
      value={edit @fields.latest}
      marks={marks}
      on.paste={intercept(event)}
      on.beforeinput={intercept(event)}
    />
  }
}

pub view RulesField(marks: [code_view.Mark]) {
  <code_view.CodeField aria-label="Team rules" value={edit @fields.rules} marks={marks}/>
}

pub action open_file(side: Side, file: File) {
  queue if running

  if await Files.read_text(file) is some(text) {
    replace_side(side, text)
  } else {
    announcements.failed(:unreadable_file)
  }
}

fn replace_side(side: Side, text: Str) {
  replace_fields(match side {
    :previous => Pasted(Source(text), @latest_source, @rules_text)
    :latest => Pasted(@previous_source, Source(text), @rules_text)
  })
}

pub fn clear() { replace_fields(Pasted(Source(""), Source(""), @rules_text)) }

pub fn fill_in_example() {
  replace_fields(Pasted { ..example_builds, rules: @fields.rules })
}

pub fn discard() {
  replace_fields(workspace.compared)
  @started_from = workspace.compared
}

// A field's own undo doesn't cover this, so it offers a way back to any text that isn't saved.
action replace_fields(next: Pasted) {
  overlap if running

  before = copy @fields
  @fields = next
  saved = workspace.compared
  is_lost = is_only_copy(before.previous_source(), [
    next.previous_source(), saved.previous_source(),
  ])
    or is_only_copy(before.latest_source(), [next.latest_source(), saved.latest_source()])
    or not (before.rules.is_blank() or [next.rules, saved.rules].has(before.rules))
  if is_lost and await announcements.replaced_edits() { replace_fields(before) }
}

fn is_only_copy(given: Source, others: [Source]) -> Bool {
  not given.is_blank() and not others.has(given)
}

pub fn compare() {
  if not @can_compare { return }
  @fields = Pasted(@previous_source.settled(), @latest_source.settled(), @rules_text)
  if @has_edits { workspace.compare(@fields) }
  show_compared()
  navigation.show(:changes)
}
