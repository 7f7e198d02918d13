// Where the changes are explained and decided on.
import ../drafts
import ../navigation
import ../workspace
import ./baggage_table { BaggageTable }
import ./balance { Balance }
import ./change_table { ChangeTable }
import ./inspector { Inspector }
import ./map { ChangeMap }

pub view ChangesScreen() {
  <div class="stack">
    <Notice/>
    <div class="workbench">
      <ChangeMap/>
      <Inspector/>
      <ChangeTable/>
      <BaggageTable/>
      <Balance/>
    </div>
  </div>
}

view Notice() {
  fn start_afresh() {
    drafts.clear()
    navigation.show(:builds)
  }

  if drafts.has_edits {
    <p class="notice">
      "Your edits to the builds haven't been compared yet. "
      <button class="link" on.click={navigation.show(:builds)}>"Go back to them"</button>
    </p>
  } else if workspace.is_example {
    <p class="notice">
      "This example is a payments app that has outgrown cheap phones. Reverse changes until it fits, or "
      <button class="link" on.click={start_afresh()}>"paste your own builds"</button>
      "."
    </p>
  }
}
