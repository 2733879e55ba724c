// Writes strokes as SVG.
import ../rules/sheet { Stroke }

// With round caps, a stroke of no length is drawn as a dot.
pub fn path_data(strokes: [Stroke]) -> Text {
  strokes.map(it => "M{it.from.x} {it.from.y}L{it.to.x} {it.to.y}").join("")
}
