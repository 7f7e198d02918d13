import icons { Icon }
import ./views/balance { Balance }
import ./views/change_table { ChangeTable }
import ./views/gauge { Gauge }
import ./workspace

view Page() {
  <div class="page">
    <header class="masthead">
      <h1><Icon name={icons.git_fork}/>"Why the App Grew"</h1>
      <UndoButtons/>
    </header>
    <div class="pinned"><Gauge/></div>
    <main class="stack"><ChangeTable/><Balance/></main>
  </div>
}

view UndoButtons() {
  <div class="row undo">
    <button
      class="ghost small"
      disabled={not workspace.can_undo}
      on.click={workspace.undo_choice()}
    >
      <Icon name={icons.undo_2}/>"Undo"
    </button>
    <button
      class="ghost small"
      disabled={not workspace.can_redo}
      on.click={workspace.redo_choice()}
    >
      <Icon name={icons.redo_2}/>"Redo"
    </button>
  </div>
}
