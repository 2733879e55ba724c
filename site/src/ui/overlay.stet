// Notes for the trainer's eyes, which are drawn over the diagram and never printed.
import ../formats/svg_writer
import ../geometry/plane { Vec }
import ../layout/pen
import ../layout/warnings { Warning }
import ./checks
import ./editor

const pin_radius = 38.0

// A ring round a warning's place, and a pin on its rim that has the warning's number.
data Marker { key number: Int, at: Vec, pin: Vec }

fn markers_for(listed: [Warning]) -> List<Marker> {
  var markers = List<Marker>()
  for index, warning in listed {
    at = warning.at else continue
    rim = plane.ring(at, Vec(90, 90), corners: 8)
    free = rim.first_where(pin => markers.all(it => it.pin.distance_to(pin) > 2.0 * pin_radius))
    markers.push(Marker { number: index + 1, at, pin: free else rim[0] })
  }

  markers
}

pub view Overlay() {
  for feature in editor.layout.features {
    if editor.selected.has(feature.part) {
      <path class="glow" d={svg_writer.path_data(pen.strokes(feature.outline, :wall))}/>
    }
  }
  for tag in editor.layout.tags {
    <text class="reading" x={(tag.bounds.left + tag.bounds.right) / 2} y={tag.bounds.bottom + 34}>
      {tag.key}
    </text>
  }
  for marker in markers_for(checks.shown) {
    <g class="marker">
      <circle class="ring" cx={marker.at.x} cy={marker.at.y} r="55"/>
      <circle class="pin" cx={marker.pin.x} cy={marker.pin.y} r={pin_radius}/>
      <text x={marker.pin.x} y={marker.pin.y + 15.0}>"{marker.number}"</text>
    </g>
  }
  if editor.is_blank {
    <text class="invitation" x="50%" y="52%">
      "Pick a part of the drawing, and it will rise here."
    </text>
  }
}
