import router
import widgets/dialog
import widgets/shortcuts { Command }
import widgets/tabs
import widgets/toasts
import widgets/tooltips
import ./state/attention { Screen }
import ./state/desk
import ./views/origins_screen { OriginsScreen }
import ./views/query_sheet { QuerySheet }
import ./views/toolbar { Toolbar }
import ./views/workbench { Workbench }

type Shortcut = undo | redo

const commands = [
  Command { id: Shortcut.undo, label: "Undo", keys: "mod+z" },
  Command { id: Shortcut.redo, label: "Redo", keys: "mod+shift+z" },
]

view Page() {
  var listener = shortcuts.Listener()

  task guard_unsaved_work {
    run while desk.is_unsaved or attention.has_unrecorded_answer

    await router.ask_before_leaving("Leave without saving your latest work?")
  }

  <div
    class="app"
    on.keydown={match @listener.press(event, commands) else return {
      :undo => desk.undo_change()
      :redo => desk.redo_change()
    }}
  >
    <header class="screen-only">
      <h1>"Fact Checker’s " <span>"Markup"</span></h1>
      <tabs.Tabs
        id="screens"
        aria-label="Screens"
        items={Screen.all}
        selected={attention.screen}
        on.select={attention.go_to(value)}
      >
        view label(screen) { {screen.label} }
      </tabs.Tabs>
      <Toolbar/>
    </header>
    if desk.is_unreadable {
      <p class="alert warning" role="alert">
        "The work that was saved in this browser couldn’t be read, so this is the example."
      </p>
    }
    // Stet's own notice can be dismissed, and then says nothing of the saves that fail after it.
    if desk.is_unsaved {
      <p class="alert danger screen-only" role="alert">
        "Your latest changes aren’t saved. This browser’s storage may be full. "
        "Save to a file before you close the page."
      </p>
    }
    <main>
      <tabs.Panel id="screens" class="screen" key={attention.screen}>
        match attention.screen {
          :markup => <Workbench/>
          :origins => <OriginsScreen/>
          :sheet => <QuerySheet/>
        }
      </tabs.Panel>
    </main>
    <dialog.ConfirmDialog/>
    <toasts.ToastList/>
    <tooltips.Tooltips/>
  </div>
}
