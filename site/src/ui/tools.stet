// The tools that add a part, and the layer over the sheet that takes their clicks.
import icons { Icon }
import extra/zoomable { Zoom }
import ../formats/svg_writer
import ../geometry/grid { mm }
import ../layout/pen
import ./clicks
import ./editor
import ./markup { Tool }
import ./viewport

table title_of(tool: Tool) -> Str {
  :landmark => "Landmark"
  :doorway  => "Doorway"
  :route    => "Route"
}

table hint_for(tool: Tool) -> Str {
  :landmark => "Click where it goes. Or use the arrows, with Shift for 10 mm, and press Enter."
  :doorway  => "Click by a wall. Or use the arrows, with Shift for 10 mm, and press Enter."
  :route    => "Click each point, or use the arrows and Space. Enter ends it, and Escape cancels."
}

live lit_movable = if editor.selected is [index] and editor.current.parts[index].is_movable() {
  some(index)
} else {
  none
}

fn toggle(tool: Tool, zoom: Zoom) {
  if markup.tool == tool {
    markup.cancel()
  } else {
    markup.choose(tool, zoom)
    Window.focus("sheet")
  }
}

fn cancel() {
  Window.focus("tool-{(markup.tool else return).name}")
  markup.cancel()
}

pub view Tools(zoom: Zoom) {
  <div class="tools">
    <div class="row" role="group" aria-label="Add to the sheet">
      for tool in Tool.all {
        <button
          id="tool-{tool.name}"
          class="small"
          class.primary={markup.tool == tool}
          aria-label="{title_of(tool)} tool"
          aria-pressed={markup.tool == tool}
          disabled={editor.is_blank}
          on.click={toggle(tool, zoom)}
        >
          match tool {
            :landmark => <Icon name={icons.map_pin}/>
            :doorway => <Icon name={icons.door_open}/>
            :route => <Icon name={icons.route}/>
          }
          {title_of(tool)}
        </button>
      }
    </div>
    <div class="row">
      if markup.tool == :route {
        <button class="small" disabled={markup.points.size < 2} on.click={markup.finish_route()}>
          <Icon name={icons.check}/>"Finish route"
        </button>
      }
      if markup.tool is not none {
        <button class="ghost small" on.click={cancel()}>"Cancel"</button>
      } else if @lit_movable is some(index) {
        // This takes the place of Cancel.
        <button
          class="small"
          aria-label="Delete {editor.current.describe(index)}"
          on.click={clicks.once(event, () => editor.delete(index))}
        >
          <Icon name={icons.trash_2}/>"Delete"
        </button>
      }
    </div>
  </div>
}

pub view Hint() {
  <p id="sheet-hint" class="hint guide">
    if markup.tool is some(tool) {
      {hint_for(tool)}
    } else if editor.is_blank {
      "Once a part is kept, you can add to the sheet."
    } else if @lit_movable is not none {
      "Drag its dot, or use the arrows and Enter. Where two share a dot, click to switch."
    } else {
      "Pick a tool to add to the sheet, or drag a blue dot to move what's there."
    }
  </p>
}

// Shows where a part will go.
pub view Ghost() {
  (paper, cursor) = (viewport.paper, markup.cursor)

  <svg class="ghost-layer" viewBox="0 0 {paper.x} {paper.y}" aria-hidden="true">
    <path class="outline" d={svg_writer.path_data(pen.strokes(markup.ghost, :wall))}/>
    for index, point in markup.points key index {
      at = editor.board.on_sheet(point)
      <circle class="point" cx={at.x} cy={at.y} r="20"/>
    }
    <path class="crosshair" d="M{cursor.x - 60.0} {cursor.y}h120m-60 -60v120"/>
  </svg>
}

pub view ToolLayer(edit zoom: Zoom) {
  fn press(key: KeyEvent) {
    if viewport.steered(key, markup.cursor, @zoom) is some(steering) {
      if steering.to is some(to) { markup.aim(to) }
      @zoom = steering.zoom
    } else if key.key == "Enter" and key.repeat {
      // This is still the Enter that picked the tool.
      return
    } else if key.key == "Enter" and markup.tool == :route {
      markup.finish_route()
    } else if key.key is "Enter" | " " {
      markup.click()
    } else if key.key == "Escape" {
      cancel()
    } else {
      return
    }

    key.prevent_default()
    key.stop_propagation()
  }

  <div
    id="sheet"
    class="layer"
    role="application"
    tabindex="0"
    aria-label="Place on the sheet"
    aria-describedby="sheet-hint"
    on.keydown={press(event)}
  >
    <div
      class="layer"
      role="presentation"
      on.pointerdown={markup.aim(viewport.place_of(event))}
      on.pointermove={markup.aim(viewport.place_of(event))}
      on.click={markup.click()}
    >
      <Ghost/>
    </div>
  </div>
}
