// What the inspector is showing.
import ./changes { Change }
import ./ledger { Cause, Line }
import ./workspace

pub type Subject = change(Change) | baggage(Cause)

var chosen: Subject? = none

// Something that's small already can be opened from the inspector's lists, and then stays open.
var was_chosen_small = false
live is_chosen_small = @chosen is some(it) and is_small(it)
live has_become_small = @is_chosen_small and not @was_chosen_small

// Until something is chosen, it's the change with the largest charge.
pub live subject: Subject? = if @chosen is some(it) and exists(it) and not @has_become_small {
  it
} else {
  workspace.agenda.changes.first().map(change => Subject.change(change))
}

pub live focus_changes: List<Change> = match @subject {
  some(:change(change)) => [change]
  some(:baggage(cause)) => changes.behind(cause)
  none => []
}

pub live focus_components: List<Size> = match @subject {
  some(:change(change)) => workspace.review.own_line(change)?.components else []
  some(:baggage(cause)) => workspace.review.line_for(cause)?.components else []
  none => []
}

// Other builds or other pairs give the components other numbers.
task forget_choice {
  restart on workspace.review

  @chosen = none
}

task forget_what_becomes_small {
  restart on @is_chosen_small, @was_chosen_small

  if @has_become_small { @chosen = none }
  if not @is_chosen_small { @was_chosen_small = false }
}

fn is_small(subject: Subject) -> Bool {
  match subject {
    :change(change) => workspace.small.has(change)
    :baggage(cause) =>
      workspace.review.line_for(cause) is some(line) and workspace.small.has_line(line)
  }
}

fn exists(subject: Subject) -> Bool {
  match subject {
    :change(change) => workspace.review.changes.has(change)
    :baggage(cause) => workspace.review.line_for(cause) is not none
  }
}

pub fn subject_of(line: Line) -> Subject {
  if changes.behind(line.cause) is [only] { :change(only) } else { :baggage(line.cause) }
}

// Selects something without moving the page.
pub fn follow(subject: Subject) {
  @chosen = subject
  @was_chosen_small = is_small(subject)
}

pub fn choose(subject: Subject) {
  follow(subject)

  // On a narrow screen the inspector is below the map, and may be out of sight.
  if Window.matches_media("(max-width: 1100px)") { Window.scroll_into_view("inspector") }
}
