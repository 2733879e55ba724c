// The drawing that's open, what follows from it, and every way to change it.
import storage
import extra/undo
import widgets/dialog
import widgets/toasts
import ../layout/marking { Board }
import ../layout/plan { Plan }
import ../layout/warnings
import ../rules/drawing { Drawing, FingerSpacing, Paper, Part, Refused, Role, Scale }
import ../rules/legend { Key }
import ../rules/texture { Texture }
import ../samples/samples { Sample }

// Changes that come in a run, from one field or slider, are undone together.
type Run = adding | naming(Int) | titling | scaling | spacing

const first_drawing = Sample.clinic.open()

var history = undo.History<Drawing>.new(max_steps: 100)
var run: Run? = none
var run_start = first_drawing

// The parts that are lit up in the drawing, in the list and on the sheet.
pub var selected: List<Int> = []

// How often the whole drawing has been swapped for another, or for another version.
pub var replacements = 0

live saved = storage.slot("drawing", first_drawing, on.outside_change: forget_history())

pub live current = @saved.value
pub live layout = Plan(@current)
pub live board = Board { source: @current, layout: @layout }
pub live problems = warnings.find(@current, @layout)
pub live is_blank = @layout.features.is_empty()
pub live has_just_added = @run == :adding
pub live can_undo = @history.can_undo()
pub live can_redo = @history.can_redo()

// Undo would otherwise erase what another tab has just saved.
fn forget_history() {
  @history.clear()
  start_afresh()
}

fn start_afresh() {
  (@run, @selected) = (none, [])
  @replacements += 1
}

// Each change in a run starts again from where the run began. So a name that's half typed leaves no
// trace, even if it was another part's name for a moment.
fn change(make_change: fn(edit Drawing), part_of: Run? = none) {
  is_new_step = part_of is none or part_of != @run
  var next = copy if is_new_step { @current } else { @run_start }
  make_change(edit next)
  if next == @current { return }

  if is_new_step {
    @history.record(@current)
    (@run, @run_start) = (part_of, @current)
  }

  @saved.set(next)
}

pub fn end_run() { @run = none }

pub fn undo_change() {
  var earlier = copy @current
  if @history.undo(edit earlier) { restore(earlier) }
}

pub fn redo_change() {
  var later = copy @current
  if @history.redo(edit later) { restore(later) }
}

fn restore(version: Drawing) {
  start_afresh()
  @saved.set(version)
}

// The browser keeps only the open drawing, and Undo doesn't outlast the tab. So this asks first,
// unless there's just an untouched sample to lose.
pub action open(other: Drawing) {
  restart if running

  if Sample.all.all(it => it.open().with_setup_of(@current) != @current) {
    is_agreed = await dialog.confirm(
      "Replace the drawing that's open?",
      detail: "The browser keeps only one. To come back to this one later, download a working copy first.",
      accept: "Replace",
      decline: "Keep this one",
    )
    if not is_agreed { return }
  }

  change(it => it = other)
  start_afresh()
}

pub fn select(parts: [Int]) { @selected = parts }

pub fn keep(index: Int, is_kept: Bool) { change(it => it.parts[index].is_kept = is_kept) }

pub fn keep_all(is_kept: Bool) {
  change(it => {
    for edit part in it.parts { part.is_kept = is_kept }
  })
}

pub fn rename(index: Int, name: Str) {
  change(it => it.rename(index, name), part_of: :naming(index))
}

pub fn explain(refusal: Refused) { toasts.show(refusal.message, kind: :warning) }

// The id of the field where a part is named.
pub fn name_id(index: Int) -> HtmlName { "name-{index}" }

// Adds a part, and offers to name it.
pub fn add(part: Part) {
  var next = copy @current
  next.add(part)
  change(it => it = copy next)
  index = next.parts.size - 1
  (@run, @selected) = (:adding, [index])
  Window.focus(name_id(index))
}

pub fn move(index: Int, moved: Part) { change(it => it.move(index, moved)) }

pub fn delete(index: Int) {
  change(it => it.delete(index))
  @selected = []
}

pub fn set_role(index: Int, role: Role) { change(it => it.parts[index].role = role) }

pub fn set_title(title: Str) { change(it => it.title = title, part_of: :titling) }

pub fn set_paper(paper: Paper) { change(it => it.paper = paper) }

pub fn set_landscape(is_landscape: Bool) { change(it => it.is_landscape = is_landscape) }

pub fn set_captions(has_captions: Bool) { change(it => it.has_captions = has_captions) }

pub fn set_scale(scale: Scale) { change(it => it.scale = scale, part_of: :scaling) }

pub fn set_finger_spacing(spacing: FingerSpacing) {
  change(it => it.finger_spacing = spacing, part_of: :spacing)
}

// With none, the page chooses the texture.
pub fn set_texture(label: Str, wish: Texture?) {
  change(it => drawing.set_wish(edit it.textures, label, wish))
}

pub fn set_key(label: Str, wish: Key?) { change(it => it.choose_key(label, wish)) }
