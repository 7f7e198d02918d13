// The listings as they're being edited. They only replace the saved ones once both can be read, so
// the rest of the page always has two builds to show.
import router
import storage
import extra/code_view
import widgets/toasts
import ./build { Build }
import ./guesses
import ./metafile
import ./navigation
import ./source { Reading }
import ./workspace { Listings }

pub table Side | label: Str {
  previous     | "Previous build"
  latest       | "Latest build"
}

// Each tab has edits of its own, which outlast a reload.
live saved_edits = storage.slot<Listings?>("edits", none, area: :session)
var listings = @saved_edits.value else workspace.listings
var started_from = workspace.listings

live previous_text = @listings.previous
live latest_text = @listings.latest
live previous_reading = source.read_text(@previous_text)
live latest_reading = source.read_text(@latest_text)

live ways_in: List<Size> = if @previous_reading is :readable(previous)
    and @latest_reading is :readable(latest) {
  guesses.ways_into_circles(previous, latest, workspace.corrections)
} else {
  []
}

pub live has_edits = @listings != workspace.listings
pub live can_compare = @previous_reading is :readable(_) and @latest_reading is :readable(_)

pub fn text_of(side: Side) -> Text {
  if side == :previous { @previous_text } else { @latest_text }
}

pub fn reading_of(side: Side) -> Reading {
  if side == :previous { @previous_reading } else { @latest_reading }
}

pub fn warnings_about(side: Side, build: Build) -> List<Text> {
  lasting: List<Size> = if side == :previous { [] } else { @ways_in }
  guesses.about(build, lasting, is_report: metafile.is_report(text_of(side)))
}

// Another tab may save other builds. The fields follow it, unless they have edits to lose.
task follow_saved_listings {
  restart on workspace.listings

  if @listings == @started_from { show_saved_listings() }
}

fn show_saved_listings() {
  @listings = workspace.listings
  @started_from = workspace.listings
}

task save_edits {
  restart on @listings, @has_edits

  edits: Listings? = if @has_edits { @listings } else { none }
  if edits != @saved_edits.value { @saved_edits.set(edits) }
}

task ask_before_closing {
  run while @has_edits

  await router.ask_before_leaving("Leave without comparing your edits?")
}

// This view is here because only a var's own file can tie a field to it.
pub view Field(side: Side, marks: [code_view.Mark]) {
  match side {
    :previous => <code_view.CodeField
      aria-label={side.label}
      value={edit @listings.previous}
      marks={marks}
    />
    :latest => <code_view.CodeField
      aria-label={side.label}
      value={edit @listings.latest}
      marks={marks}
    />
  }
}

pub action open_file(side: Side, file: File) {
  queue if running

  if await Files.read_text(file) is some(text) {
    replace_fields(match side {
      :previous => Listings { ..@listings, previous: text }
      :latest => Listings { ..@listings, latest: text }
    })
  } else {
    toasts.show("That file couldn't be read as text.", kind: :error)
  }
}

pub fn clear() { replace_fields(Listings { previous: "", latest: "" }) }

pub fn fill_in_example() { replace_fields(workspace.example_listings) }

pub fn discard() {
  replace_fields(workspace.listings)
  @started_from = workspace.listings
}

// A field's own undo doesn't cover this, so it offers a way back to any text that isn't saved.
action replace_fields(next: Listings) {
  overlap if running

  before = copy @listings
  @listings = next
  is_lost = is_only_copy(before.previous, [next.previous, workspace.listings.previous])
    or is_only_copy(before.latest, [next.latest, workspace.listings.latest])
  if is_lost and await toasts.show_with_button("Your edits were replaced.", "Put them back") {
    replace_fields(before)
  }
}

fn is_only_copy(text: Str, others: [Text]) -> Bool { not text.is_blank() and not others.has(text) }

pub fn compare() {
  if not @can_compare { return }
  if @has_edits {
    decided = workspace.plan.decisions.size
    lapsed = workspace.set_listings(@listings)
    kept = workspace.plan.decisions.size
    if kept > 0 {
      toasts.show("Kept {kept.with_noun("earlier decision", "earlier decisions")}.")
    }

    if kept + lapsed < decided {
      dropped = (decided - kept - lapsed).with_noun("decision", "decisions")
      toasts.show("Dropped {dropped} about other changes. Undo goes back to the earlier builds.")
    }
  }

  show_saved_listings()
  navigation.show(:changes)
}
