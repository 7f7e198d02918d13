import icons { Icon }
import widgets/shortcuts
import widgets/tabs
import widgets/toasts
import ./navigation { Screen }
import ./views/builds_screen { BuildsScreen }
import ./views/changes_screen { ChangesScreen }
import ./views/gauge { Gauge }
import ./views/renames_screen { RenamesScreen }
import ./views/trimming_screen { TrimmingScreen }
import ./workspace

type Command = undo | redo

const commands = [
  shortcuts.Command { id: Command.undo, label: "Undo", keys: "mod+z" },
  shortcuts.Command { id: Command.redo, label: "Redo", keys: "mod+shift+z" },
]

view Page() {
  var listener = shortcuts.Listener()

  // A field has an undo of its own.
  fn press(key: KeyEvent) {
    if key.in_text_field { return }
    command = @listener.press(key, commands) else return
    match command {
      :undo => workspace.undo_step()
      :redo => workspace.redo_step()
    }
  }

  <div id="top" on.keydown={press(event)}>
    <header class="masthead">
      <h1><Icon name={icons.git_fork}/>"Why the App Grew"</h1>
      <tabs.Tabs
        id="screens"
        aria-label="Steps"
        items={Screen.all}
        selected={navigation.screen}
        on.select={navigation.show(value)}
      >
        view label(screen) {
          {screen.label}
          count = count_on(screen)
          if count > 0 { <span class="count" aria-hidden="true">{count}</span> }
        }
      </tabs.Tabs>
      <UndoButtons/>
    </header>
    <div class="pinned"><Gauge/></div>
    <main>
      <tabs.Panel id="screens">
        match navigation.screen {
          :builds => <BuildsScreen/>
          :renames => <RenamesScreen/>
          :changes => <ChangesScreen/>
          :trimming => <TrimmingScreen/>
        }
      </tabs.Panel>
    </main>
    <toasts.ToastList/>
  </div>
}

fn count_on(screen: Screen) -> Int {
  match screen {
    :builds => 0
    :renames => workspace.review.pairing.renames.size
    :changes => workspace.agenda.changes.size
    :trimming => workspace.plan.lists.teams.size
  }
}

view UndoButtons() {
  <div class="row undo">
    <button class="ghost small" disabled={not workspace.can_undo} on.click={workspace.undo_step()}>
      <Icon name={icons.undo_2}/>"Undo"
    </button>
    <button class="ghost small" disabled={not workspace.can_redo} on.click={workspace.redo_step()}>
      <Icon name={icons.redo_2}/>"Redo"
    </button>
  </div>
}
