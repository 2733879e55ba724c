// The original drawing, where a click picks a part. The list of parts does the same by keyboard.
import extra/zoomable { Zoomable }
import ../geometry/plane
import ../rules/drawing { Part }
import ./clicks
import ./editor

// The first click keeps a part and offers to name it, and a second drops it. A double click zooms.
fn pick(index: Int, click: PointerEvent) {
  if editor.selected == [index] and editor.current.parts[index].is_kept {
    editor.keep(index, false)
    editor.select([])
    return
  }

  editor.keep(index, true)
  editor.select([index])

  // On a phone, the keyboard would cover the drawing.
  if not click.touch { Window.focus(editor.name_id(index)) }
}

// Large shapes go at the back and lines in front, so that every part can be reached.
fn back_to_front(parts: [Part]) -> List<Int> {
  sizes =
    parts.map(it => if it.is_closed { plane.area(plane.edges(it.points(), true)) } else { 0.0 })
  List.filled_by(parts.size, index => index).sorted_by(index => -sizes[index])
}

pub view Picker() {
  live parts = editor.current.parts
  live frame = plane.bounds_of(@parts.flat_map(part => part.points())).grown(drawing.span / 30)

  <section aria-label="The drawing">
    <h2><span class="step">"1"</span>"Pick what matters"</h2>
    <Zoomable key={@parts.size} label="Zoom the drawing" class="blueprint">
      <svg
        viewBox="{@frame.left} {@frame.top} {@frame.width()} {@frame.height()}"
        role="img"
        aria-label="The original drawing"
      >
        for index in back_to_front(@parts) {
          <Outline index={index} part={@parts[index]}/>
        }
      </svg>
    </Zoomable>
    <p class="hint">"Click a part to keep and name it. Click it again to drop it."</p>
  </section>
}

view Outline(index: Int, part: Part) {
  live path = "M"
    + part.corners.map(it => "{it.x} {it.y}").join("L")
    + if part.is_closed { "Z" } else { "" }

  <g
    role="presentation"
    id="shape-{index}"
    class="shape as-{part.role.name}"
    class.kept={part.is_kept}
    class.closed={part.is_closed}
    class.selected={editor.selected.has(index)}
    on.click={clicks.once(event, () => pick(index, event))}
  >
    <title>{part.name}</title>
    <path class="reach" d={@path}/>
    <path class="line" d={@path}/>
  </g>
}
