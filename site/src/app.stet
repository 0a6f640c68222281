import widgets/dialog
import widgets/shortcuts { Command }
import widgets/toasts
import widgets/tooltips
import ./library
import ./views/masthead { Masthead }
import ./views/outline_pane { OutlinePane }
import ./views/queue_pane { QueuePane }
import ./views/sides

// A copy that fails isn't remembered, and nor is a playlist that wasn't handed to the browser.
claim before library.keep_copy(_) { Clipboard.write returned true or Files.download called }

type Shortcut = undo | redo

const commands: List<Command<Shortcut>> = [
  Command { id: :undo, label: "Undo", keys: "mod+z" },
  Command { id: :redo, label: "Redo", keys: "mod+shift+z" },
]

view Page() {
  var listener = shortcuts.Listener()

  fn press(key: KeyEvent) {
    match @listener.press(key, commands) {
      some(:undo) => library.undo_change()
      some(:redo) => library.redo_change()
      none => {}
    }
  }

  <div class="app" on.keydown={press(event)}>
    <Masthead/>
    <sides.SideSwitch/>
    <main class="shows-{sides.shown.name}"><OutlinePane/><QueuePane/></main>
    <dialog.ConfirmDialog/>
    <toasts.ToastList/>
    <tooltips.Tooltips/>
  </div>
}
