// A row for each part, to keep it, name it and say what it is.
import icons { Icon }
import ../rules/drawing { Part, Role }
import ./clicks
import ./editor

pub view PartList() {
  live parts = editor.current.parts
  live kept = @parts.count(part => part.is_kept)

  <section aria-label="The parts">
    <header>
      <h2><span class="step">"2"</span>"Name it"</h2>
      <span class="tally hint">"{@kept} of {@parts.size} kept"</span>
      <button class="ghost small" disabled={@kept == @parts.size} on.click={editor.keep_all(true)}>
        "Keep all"
      </button>
      <button class="ghost small" disabled={@kept == 0} on.click={editor.keep_all(false)}>
        "Drop all"
      </button>
    </header>
    <ul tabindex="-1">
      for index, part in @parts key index { <PartRow index={index} part={part}/> }
    </ul>
  </section>
}

view PartRow(index: Int, part: Part) {
  live key = if part.is_kept { editor.layout.row_for(part.label())?.key } else { none }

  <li
    class.dropped={not part.is_kept}
    class.selected={editor.selected.has(index)}
    on.focusin={editor.select([index])}
  >
    <input
      type="checkbox"
      aria-label="Keep part {index + 1}"
      aria-describedby={editor.name_id(index)}
      checked={part.is_kept}
      on.change={editor.keep(index, checked)}
    />
    <input
      id={editor.name_id(index)}
      class="name"
      aria-label="Name of part {index + 1}"
      placeholder="{part.role.title} {index + 1}, no name"
      autocomplete="off"
      maxlength={drawing.max_name_length}
      value={part.name}
      on.input={editor.rename(index, value)}
      on.blur={editor.end_run()}
    />
    <select
      aria-label="Kind of part {index + 1}"
      value={part.role}
      on.change={editor.set_role(index, value)}
    >
      for role in Role.all {
        if part.can_be(role) { <option value={role.name}>{role.title}</option> }
      }
    </select>
    <span class="part-key">{@key else ""}</span>
    if part.is_movable() {
      <button
        class="ghost icon small"
        aria-label="Delete part {index + 1}"
        data-tip="Delete"
        on.click={clicks.once(event, () => editor.delete(index))}
      >
        <Icon name={icons.trash_2}/>
      </button>
    }
  </li>
}
