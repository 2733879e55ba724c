// Notes for the trainer's eyes, which are drawn over the diagram and never printed.
import ../formats/svg_writer
import ../layout/pen
import ./checks
import ./editor

pub view Overlay() {
  for feature in editor.layout.around.all {
    if editor.selected.has(feature.part) {
      <path class="glow" d={svg_writer.path_data(pen.strokes(feature.outline, :wall))}/>
    }
  }
  for tag in editor.layout.tags {
    <text class="reading" x={(tag.bounds.left + tag.bounds.right) / 2} y={tag.bounds.bottom + 34}>
      {tag.key}
    </text>
  }
  for index, warning in checks.shown key index {
    at = warning.at else continue

    // Warnings about one place are set side by side, so that each number shows.
    earlier =
      checks.shown[..index].count(it => it.at is some(other) and other.distance_to(at) < 60.0)
    <g class="marker" transform="translate({at.x} {at.y})">
      <circle class="ring" r="55"/>
      <circle class="pin" cx={62 + 70 * earlier} cy="-62" r="38"/>
      <text x={62 + 70 * earlier} y="-47">"{index + 1}"</text>
    </g>
  }
  if editor.is_blank {
    <text class="invitation" x="50%" y="52%">
      "Pick a part of the drawing, and it will rise here."
    </text>
  }
}
