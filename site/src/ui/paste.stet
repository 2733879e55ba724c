// The dialog for bringing in a drawing of one's own.
import icons { Icon }
import uploads
import extra/code_view { CodeField }
import widgets/dialog
import widgets/toasts
import ../formats/opening
import ./editor

const example: Str = embed "../samples/classroom.txt"

var is_open = false

// This outlasts the dialog, so that closing it by mistake loses nothing.
var draft = ""
var complaint: Text? = none

fn close() { (@is_open, @complaint) = (false, none) }

fn open_text(text: Str) {
  (opened, skipped) = opening.read(text, editor.current) catch e {
    @complaint = e.message
    return
  }

  editor.open(opened)
  close()
  if skipped > 0 {
    things = skipped.with_noun("thing", "things")
    toasts.show(
      "Left out {things} that couldn't be read as simple shapes.",
      kind: :warning,
      duration: 12s,
    )
  }
}

action open_file(file: File) {
  restart if running

  text = await Files.read_text(file)
  if not @is_open { return }
  match text {
    some(content) => open_text(content)
    none => @complaint = "That file isn't SVG or text. A photo or a PDF has to be traced first."
  }
}

pub view PasteButton() {
  <button on.click={@is_open = true}><Icon name={icons.clipboard_paste}/>"Paste shapes"</button>
  if @is_open { <PasteDialog/> }
}

view PasteDialog() {
  <dialog.Dialog class="paste" aria-label="Your own drawing" on.close={close()}>
    <uploads.DropZone class="stack" on.files={open_file(value.first() else return)}>
      <h2>"Your own drawing"</h2>
      <p>
        "Paste SVG from a drawing program, drop a file here, or type one shape to a line, in any units."
      </p>
      <CodeField aria-label="Shapes" autofocus value={edit @draft}/>
      if @complaint is some(complaint) { <p role="alert" class="alert danger">{complaint}</p> }
      <Syntax/>
      <footer class="row">
        <uploads.FileButton
          accept=".svg,.txt,.json"
          multiple={false}
          on.files={open_file(value.first() else return)}
        >
          "Open a file"
        </uploads.FileButton>
        <button class="ghost" disabled={not @draft.is_blank()} on.click={@draft = example}>
          "Show an example"
        </button>
        <button class="ghost end" on.click={close()}>"Cancel"</button>
        <button class="primary" disabled={@draft.is_blank()} on.click={open_text(@draft)}>
          "Use these shapes"
        </button>
      </footer>
    </uploads.DropZone>
  </dialog.Dialog>
}

view Syntax() {
  <div class="syntax hint">
    <code>"rect x y width height Name"</code>
    <code>"circle x y radius Name"</code>
    <code>"line x,y x,y … Name"</code>
    <code>"polygon x,y x,y x,y … Name"</code>
    <p>
      "To keep a shape straight away, begin its line with area, wall, route, doorway or landmark."
    </p>
  </div>
}
