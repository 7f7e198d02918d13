// What the inspector is showing.
import ./changes { Change }
import ./ledger { Cause, Line }
import ./workspace

pub type Subject = change(Change) | baggage(Cause)

var chosen: Subject? = none

// Until something is chosen, it's the change with the largest charge.
pub live subject: Subject? = if @chosen is some(it) and exists(it) {
  it
} else {
  workspace.plan.agenda(workspace.review).first().map(change => Subject.change(change))
}

// Other builds or other pairs give the components other numbers.
task forget_choice {
  restart on workspace.review

  @chosen = none
}

fn exists(subject: Subject) -> Bool {
  match subject {
    :change(change) => workspace.review.changes.has(change)
    :baggage(cause) => workspace.review.line_for(cause) is not none
  }
}

pub fn subject_of(line: Line) -> Subject {
  if changes.behind(line.cause) is [only] { :change(only) } else { :baggage(line.cause) }
}

pub fn choose(subject: Subject) {
  @chosen = subject

  // On a narrow screen the inspector is below the map, and may be out of sight.
  if Window.matches_media("(max-width: 1100px)") { Window.scroll_into_view("inspector") }
}
