import ../rules/drawing { Paper }
import ./editor

pub view Settings() {
  live current = editor.current

  <section class="stack" aria-label="The sheet">
    <h2>"The sheet"</h2>
    <label>
      "Title"
      <input
        maxlength={drawing.max_name_length}
        value={@current.title}
        on.input={editor.set_title(value)}
        on.blur={editor.end_run()}
      />
    </label>
    <div class="spread">
      <select aria-label="Paper" value={@current.paper} on.change={editor.set_paper(value)}>
        for paper in Paper.all { <option value={paper.name}>{paper.title}</option> }
      </select>
      <div class="segmented" role="group" aria-label="Which way round">
        <button aria-pressed={@current.is_landscape} on.click={editor.set_landscape(true)}>
          "Wide"
        </button>
        <button aria-pressed={not @current.is_landscape} on.click={editor.set_landscape(false)}>
          "Tall"
        </button>
      </div>
    </div>
    <label>
      <span class="spread">"Drawing size"<b>"{@current.scale}%"</b></span>
      <input
        type="range"
        aria-label="Drawing size"
        min="30"
        max="100"
        value={@current.scale}
        on.input={editor.set_scale(value)}
        on.change={editor.end_run()}
      />
      <small>"Braille and textures keep their size."</small>
    </label>
    <label>
      <input
        type="checkbox"
        role="switch"
        aria-label="Captions in print"
        checked={@current.has_captions}
        on.change={editor.set_captions(checked)}
      />
      "Captions in print"
      <small>"They're blue, which shouldn't swell. Turn them off if you print in black."</small>
    </label>
    <p class="hint">
      "Print on swell paper at 100%, and never “fit to page”. Then heat it, and the black rises."
    </p>
  </section>
}
