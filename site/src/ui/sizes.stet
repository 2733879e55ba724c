// The sizes that the warnings depend on: the finger spacing, the paper and the drawing's own.
import ../rules/drawing { Paper }
import ./editor

pub view Sizes() {
  live current = editor.current

  <section class="stack" aria-label="Sizes">
    <h2><span class="step">"4"</span>"Check it"</h2>
    <label>
      <span class="spread">"Finger spacing"<b>"{@current.finger_spacing} mm"</b></span>
      <input
        type="range"
        aria-label="Finger spacing"
        min="2"
        max="12"
        value={@current.finger_spacing}
        on.input={editor.set_finger_spacing(value)}
        on.change={editor.end_run()}
      />
      <small>"The narrowest gap that your client can feel. A new reader needs more."</small>
    </label>
    <div class="spread">
      <select aria-label="Paper" value={@current.paper} on.change={editor.set_paper(value)}>
        for paper in Paper.all { <option value={paper.name}>{paper.title}</option> }
      </select>
      <div class="segmented" role="group" aria-label="Which way round">
        <button aria-pressed={@current.is_landscape} on.click={editor.set_landscape(true)}>
          "Wide"
        </button>
        <button aria-pressed={not @current.is_landscape} on.click={editor.set_landscape(false)}>
          "Tall"
        </button>
      </div>
    </div>
    <label>
      <span class="spread">"Drawing size"<b>"{@current.scale}%"</b></span>
      <input
        type="range"
        aria-label="Drawing size"
        min="30"
        max="100"
        value={@current.scale}
        on.input={editor.set_scale(value)}
        on.change={editor.end_run()}
      />
      <small>"Braille and textures keep their size."</small>
    </label>
  </section>
}
