import widgets/dialog
import widgets/shortcuts { Command }
import widgets/toasts
import widgets/tooltips
import ./ui/checks { Checks }
import ./ui/editor
import ./ui/key_cards { KeyCards }
import ./ui/markup
import ./ui/output { Printout }
import ./ui/part_list { PartList }
import ./ui/picker { Picker }
import ./ui/preview { Preview }
import ./ui/settings { Settings }
import ./ui/sizes { Sizes }
import ./ui/toolbar { Toolbar }

type Shortcut = undo | redo | cancel

live commands = [
  Command { id: Shortcut.undo, label: "Undo", keys: "mod+z" },
  Command { id: Shortcut.redo, label: "Redo", keys: "mod+shift+z" },
  Command {
    id: Shortcut.cancel,
    label: "Cancel",
    keys: if markup.is_busy { "escape" } else { "" },
  },
]

view Page() {
  var listener = shortcuts.Listener()

  fn press(key: KeyEvent) {
    // A new part's name has the focus, but until it's typed in there's only the part to undo.
    in_text_field = key.in_text_field and not editor.has_just_added
    match @listener.press(KeyEvent { ..key, in_text_field }, @commands) else return {
      :undo => editor.undo_change()
      :redo => editor.redo_change()
      :cancel => markup.cancel()
    }
  }

  <div on.keydown={press(event)}>
    <div class="app">
      <Toolbar/>
      <main class="workbench">
        <div class="source"><Picker/><PartList/></div>
        <div class="desk"><Preview/><KeyCards/></div>
        <div class="controls"><Sizes/><div class="findings"><Checks/><Settings/></div></div>
      </main>
      <tooltips.Tooltips/>
      <toasts.ToastList/>
      <dialog.ConfirmDialog/>
    </div>
    <Printout/>
  </div>
}
