// Where the changes are explained and decided on.
import icons { Icon }
import ../announcements
import ../drafts
import ../navigation
import ../sizes
import ../suggestion
import ../workspace
import ./baggage_table { BaggageTable }
import ./balance { Balance }
import ./change_table { ChangeTable }
import ./inspector { Inspector }
import ./map { ChangeMap }

pub view ChangesScreen() {
  <div class="stack">
    <div class="screen-heading"><Notice/><IgnoreField/><Shortcuts/></div>
    <div class="workbench">
      <ChangeMap/>
      <Inspector/>
      <ChangeTable/>
      <BaggageTable/>
      <Balance/>
    </div>
  </div>
}

view Notice() {
  fn start_afresh() {
    drafts.clear()
    navigation.show(:builds)
  }

  if drafts.has_edits {
    <p class="notice">
      "Your edits to the builds haven't been compared yet. "
      <button class="link" on.click={navigation.show(:builds)}>"Go back to them"</button>
    </p>
  } else if workspace.is_example {
    <p class="notice">
      "This example payments app has outgrown cheap phones. Cut it down to size, or "
      <button class="link" on.click={start_afresh()}>"paste your own builds"</button>
      "."
    </p>
  } else {
    <p class="notice">
      "Reverse changes until the app fits, and accept the ones that are worth their size."
    </p>
  }
}

// It's above all that it hides, so that nothing moves it or the buttons beside it.
view IgnoreField() {
  <label class="ignore-field">
    "Ignore changes under"
    <input
      value={if workspace.ignore_under == 0 { "" } else { sizes.editable(workspace.ignore_under) }}
      placeholder="0 B"
      spellcheck="false"
      on.change={submit_size(value)}
    />
  </label>
}

fn submit_size(text: Str) {
  if text.is_blank() {
    workspace.set_ignore_under(0)
  } else if sizes.parse(text) is some(bytes) {
    workspace.set_ignore_under(bytes)
  } else {
    announcements.failed(:bad_size_to_ignore)
  }
}

// Buttons that decide several changes at once, each as one step to undo.
view Shortcuts() {
  <div class="row">
    <button
      class="ghost small"
      disabled={workspace.plan.decisions.is_empty()}
      on.click={workspace.clear_decisions()}
    >
      "Clear decisions"
    </button>
    <button
      class="ghost small"
      disabled={workspace.agenda.undecided.is_empty()}
      on.click={workspace.decide_all(workspace.agenda.undecided, :accepted)}
    >
      "Accept the rest"
    </button>
    if workspace.plan.projected.size > workspace.limit {
      <button class="primary small" on.click={suggest()}>
        <Icon name={icons.wand_sparkles}/>"Suggest a way to fit"
      </button>
    } else {
      <button class="primary small" on.click={navigation.show(:trimming)}>
        "See the trimming lists"<Icon name={icons.arrow_right}/>
      </button>
    }
  </div>
}

fn suggest() {
  answer = suggestion.suggest(workspace.review, workspace.plan, workspace.limit, workspace.small)
  if answer is some(found) {
    announcements.suggested(found, workspace.review.both)
    workspace.decide_all(found, :reversed)
  } else {
    has_acceptances = workspace.plan.decisions.any((_, decision) => decision == :accepted)
    has_ignored_growth = suggestion.passes_over_small_growth(workspace.review, workspace.small)
    announcements.found_no_way(has_acceptances, has_ignored_growth)
  }
}
