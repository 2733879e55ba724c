// Reads an SVG path, and turns its curves into short straight lines.
import ../geometry/plane { Vec, full_turn }
import ./shapes { Shape }
import ./svg_numbers { Numbers }

const curve_steps = 8
const steps_in_circle = 36.0

type Tracer {
  finished: List<Shape> = [],
  points: List<Vec> = [Vec(0, 0)],

  // A smooth curve mirrors the last handle of the curve before it, if that was of the same kind.
  cubic_handle: Vec? = none,
  quadratic_handle: Vec? = none,
}

// Each separate piece of the path is a shape of its own. It's none if the path is malformed.
pub fn read(path: Str) -> List<Shape>? {
  var input = Numbers(path), tracer = Tracer {}, repeated: u8? = none
  while input.peek() is some(next) {
    command = if next is 'a'..='z' | 'A'..='Z' { try input.byte() } else { try repeated }
    if tracer.follow(command, edit input) is none { return none }
    repeated = match command {
      'M' => 'L'
      'm' => 'l'
      'Z' | 'z' => none
      else => command
    }
  }

  tracer.lift(Vec(0, 0), false)
  tracer.finished
}

fn Tracer.position(self) -> Vec { @points[@points.size - 1] }

// Returns where the pen ends up, or none if a number is missing.
fn Tracer.follow(edit self, command: u8, edit input: Numbers) -> Vec? {
  here = @position()
  origin = if command is 'a'..='z' { here } else { Vec(0, 0) }
  cubic_mirror = here * 2.0 - (@cubic_handle.take() else here)
  quadratic_mirror = here * 2.0 - (@quadratic_handle.take() else here)
  match command {
    'M' | 'm' => @lift(origin + try input.pair(), false)
    'Z' | 'z' => @lift(copy @points[0], true)
    'L' | 'l' => @points.push(origin + try input.pair())
    'H' | 'h' => @points.push(Vec(origin.x + try input.number(), here.y))
    'V' | 'v' => @points.push(Vec(here.x, origin.y + try input.number()))
    'C' | 'c' =>
      @cubic(origin + try input.pair(), origin + try input.pair(), origin + try input.pair())
    'S' | 's' => @cubic(cubic_mirror, origin + try input.pair(), origin + try input.pair())
    'Q' | 'q' => @quadratic(origin + try input.pair(), origin + try input.pair())
    'T' | 't' => @quadratic(quadratic_mirror, origin + try input.pair())
    'A' | 'a' => @points.append((try read_arc(edit input)).trace(here, origin + try input.pair()))
    else => return none
  }

  @position()
}

fn Tracer.lift(edit self, next: Vec, is_closed: Bool) {
  points = replace(edit @points, [next])
  if points.size > 1 { @finished.push(Shape { points, is_closed }) }
}

fn Tracer.cubic(edit self, first: Vec, second: Vec, end: Vec) {
  start = @position()
  for step in 1..=curve_steps {
    t = F64(step) / F64(curve_steps)
    u = 1.0 - t
    @points.push(start * u.powi(3) + (first * u + second * t) * (3.0 * u * t) + end * t.powi(3))
  }

  @cubic_handle = second
}

fn Tracer.quadratic(edit self, handle: Vec, end: Vec) {
  @cubic((@position() + handle * 2.0) / 3.0, (end + handle * 2.0) / 3.0, end)
  (@cubic_handle, @quadratic_handle) = (none, handle)
}

type Arc { radii: Vec, tilt: F64, is_large: Bool, is_clockwise: Bool }

fn read_arc(edit input: Numbers) -> Arc? {
  radii = try input.pair()
  tilt = (try input.number()).to_radians()
  (is_large, is_clockwise) = (try input.byte() == '1', try input.byte() == '1')
  Arc { radii: Vec(radii.x.abs(), radii.y.abs()), tilt, is_large, is_clockwise }
}

// This squashes the ellipse into a unit circle, finds the arc there, and stretches it back.
fn Arc.trace(self, start: Vec, end: Vec) -> List<Vec> {
  if @radii.x == 0.0 or @radii.y == 0.0 or start == end { return [end] }

  along = Vec.toward(@tilt)
  half = (end - start) / 2.0
  squashed = Vec(half.dot(along) / @radii.x, half.dot(along.turned()) / @radii.y)

  // An ellipse that's too small to reach both ends grows until it does.
  growth = max(squashed.length(), 1.0)
  chord = squashed / growth
  rise = max(1.0 - chord.dot(chord), 0.0).sqrt() / chord.length()
  centre = chord.turned() * if @is_large == @is_clockwise { -rise } else { rise }

  (from, to) = (angle_of(-chord - centre), angle_of(chord - centre))
  sweep = if @is_clockwise {
    (to - from).floor_mod(full_turn)
  } else {
    -(from - to).floor_mod(full_turn)
  }

  steps = (sweep.abs() / full_turn * steps_in_circle).round().to_int_clamped(1, 36)
  List.filled_by(steps, step => {
    point = (centre + Vec.toward(from + sweep * F64(step + 1) / F64(steps))) * growth
    start + half + along * (point.x * @radii.x) + along.turned() * (point.y * @radii.y)
  })
}

fn angle_of(way: Vec) -> F64 { way.y.atan2(way.x) }
