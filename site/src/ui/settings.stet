import ../rules/drawing
import ./editor

pub view Settings() {
  live current = editor.current

  <section class="stack" aria-label="The sheet">
    <h2>"The sheet"</h2>
    <label>
      "Title"
      <input
        maxlength={drawing.max_name_length}
        value={@current.title}
        on.input={editor.set_title(value)}
        on.blur={editor.end_run()}
      />
    </label>
    <label>
      <input
        type="checkbox"
        role="switch"
        aria-label="Captions in print"
        checked={@current.has_captions}
        on.change={editor.set_captions(checked)}
      />
      "Captions in print"
      <small>"They're blue, which shouldn't swell. Turn them off if you print in black."</small>
    </label>
    <p class="hint">
      "Print on swell paper at 100%, and never “fit to page”. Then heat it, and the black rises."
    </p>
  </section>
}
