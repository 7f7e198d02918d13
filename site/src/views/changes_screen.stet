// Where the changes are explained and decided on.
import icons { Icon }
import widgets/toasts
import ../drafts
import ../navigation
import ../suggestion
import ../wording
import ../workspace
import ./baggage_table { BaggageTable }
import ./balance { Balance }
import ./change_table { ChangeTable }
import ./inspector { Inspector }
import ./map { ChangeMap }

pub view ChangesScreen() {
  <div class="stack">
    <div class="screen-heading"><Notice/><Shortcuts/></div>
    <div class="workbench">
      <ChangeMap/>
      <Inspector/>
      <ChangeTable/>
      <BaggageTable/>
      <Balance/>
    </div>
  </div>
}

view Notice() {
  fn start_afresh() {
    drafts.clear()
    navigation.show(:builds)
  }

  if drafts.has_edits {
    <p class="notice">
      "Your edits to the builds haven't been compared yet. "
      <button class="link" on.click={navigation.show(:builds)}>"Go back to them"</button>
    </p>
  } else if workspace.is_example {
    <p class="notice">
      "This example payments app has outgrown cheap phones. Cut it down to size, or "
      <button class="link" on.click={start_afresh()}>"paste your own builds"</button>
      "."
    </p>
  } else {
    <p class="notice">
      "Reverse changes until the app fits, and accept the ones that are worth their size."
    </p>
  }
}

// Buttons that decide several changes at once, each as one step to undo.
view Shortcuts() {
  live undecided = workspace.plan.undecided(workspace.review)

  <div class="row">
    <button
      class="ghost small"
      disabled={workspace.plan.decisions.is_empty()}
      on.click={workspace.clear_decisions()}
    >
      "Clear decisions"
    </button>
    <button
      class="ghost small"
      disabled={@undecided.is_empty()}
      on.click={workspace.decide_all(@undecided, :accepted)}
    >
      "Accept the rest"
    </button>
    if workspace.plan.projected.size > workspace.limit {
      <button class="primary small" on.click={suggest()}>
        <Icon name={icons.wand_sparkles}/>"Suggest a way to fit"
      </button>
    } else {
      <button class="primary small" on.click={navigation.show(:trimming)}>
        "See the trimming lists"<Icon name={icons.arrow_right}/>
      </button>
    }
  </div>
}

fn suggest() {
  if suggestion.suggest(workspace.review, workspace.plan, workspace.limit) is some(found) {
    toasts.show("Reversed {wording.titles(found, workspace.review.both)}.", kind: :success)
    workspace.decide_all(found, :reversed)
  } else {
    advice = if workspace.plan.decisions.any((_, decision) => decision == :accepted) {
      "Take back an acceptance, or try a smaller cut by hand."
    } else {
      "Try a smaller cut by hand."
    }

    toasts.show("No way to fit was found. {advice}", kind: :warning)
  }
}
