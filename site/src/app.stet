import widgets/dialog
import widgets/shortcuts { Command }
import widgets/toasts
import widgets/tooltips
import ./ui/checks { Checks }
import ./ui/editor
import ./ui/key_cards { KeyCards }
import ./ui/output { Printout }
import ./ui/part_list { PartList }
import ./ui/picker { Picker }
import ./ui/preview { Preview }
import ./ui/settings { Settings }
import ./ui/toolbar { Toolbar }

type Shortcut = undo | redo

const commands = [
  Command { id: Shortcut.undo, label: "Undo", keys: "mod+z" },
  Command { id: Shortcut.redo, label: "Redo", keys: "mod+shift+z" },
]

view Page() {
  var listener = shortcuts.Listener()

  <div
    on.keydown={match @listener.press(event, commands) else return {
      :undo => editor.undo_change()
      :redo => editor.redo_change()
    }}
  >
    <div class="app">
      <Toolbar/>
      <main class="workbench">
        <div class="source"><Picker/><PartList/></div>
        <div class="desk"><Preview/><KeyCards/></div>
        <div class="controls"><Checks/><Settings/></div>
      </main>
      <tooltips.Tooltips/>
      <toasts.ToastList/>
      <dialog.ConfirmDialog/>
    </div>
    <Printout/>
  </div>
}
