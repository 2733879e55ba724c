// A card for each entry of the legend, where its key and its texture can be chosen by hand.
import ../formats/svg_writer
import ../geometry/plane { Vec }
import ../layout/legend_pages { Row, Swatch, swatch_size }
import ../layout/pages
import ../rules/legend { Key }
import ../rules/texture { Texture }
import ./editor

pub view KeyCards() {
  if editor.layout.rows.is_empty() { return }
  <section aria-label="Keys and textures">
    <h2>"Keys and textures"</h2>
    <ul>
      for row in editor.layout.rows { <Card row={row}/> }
    </ul>
  </section>
}

// Returns why the key was refused, if it was. With no key at all, the page chooses again.
fn choose_key(label: Str, typed: Str) -> Text? {
  if typed.is_blank() {
    editor.set_key(label, none)
    return none
  }

  key = Key.of(typed.trim().lower_ascii())
    else return "A key is two letters, from a to z, or one to three digits."
  if not legend.is_readable(key) { return "“{key}” is easy to misread in braille." }
  if editor.layout.rows.first_where(row => row.key == key and row.label != label) is some(owner) {
    return "“{key}” is the key for {owner.name}."
  }

  editor.set_key(label, key)
  none
}

view Card(row: Row) {
  var draft: Text? = none
  var refusal: Text? = none

  <li>
    <Sample swatch={row.swatches[0]}/>
    <strong title={row.name}>{row.name}</strong>
    <input
      aria-label="Key for {row.name}"
      autocomplete="off"
      autocapitalize="off"
      spellcheck="false"
      value={@draft else row.key}
      on.input={(@draft, @refusal) = (value, none)}
      on.change={(@draft, @refusal) = (none, choose_key(row.label, value))}
      on.blur={@draft = none}
      on.focus={@refusal = none}
    />
    for index, swatch in row.swatches key index {
      if index > 0 { <Sample swatch={swatch}/> }
      match swatch {
        :area(fill) => <TextureChoice row={row} fill={fill}/>
        :landmark(symbol) => <span class="hint">"A {symbol.name}"</span>
        :wall => <span class="hint">"A solid line"</span>
        :route => <span class="hint">"A dashed line"</span>
        :doorway => <span class="hint">"A gap in the wall"</span>
      }
    }
    if @refusal is some(refusal) { <p role="alert" class="danger">{refusal}</p> }
  </li>
}

view TextureChoice(row: Row, fill: Texture) {
  wish = editor.current.textures.get(row.label)

  <select
    aria-label="Texture for {row.name}"
    value={Text(wish?.name else "auto")}
    on.change={editor.set_texture(row.label, Texture.from_name(value))}
  >
    <option value="auto">
      if wish is none { "Auto: {fill.title.lower_ascii()}" } else { "Auto" }
    </option>
    for choice in Texture.all { <option value={choice.name}>{choice.title}</option> }
  </select>
}

view Sample(swatch: Swatch) {
  <svg class="ink" viewBox="0 0 {swatch_size.x + 20.0} {swatch_size.y + 20.0}" aria-hidden="true">
    for width, strokes in pages.by_width(swatch.strokes(Vec(10, 10))) {
      <path stroke-width={width} d={svg_writer.path_data(strokes)}/>
    }
  </svg>
}
