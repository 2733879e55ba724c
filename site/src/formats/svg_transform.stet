import ../geometry/plane { Vec }
import ./svg_numbers

// Where a step across, a step down and the origin each end up.
pub data Transform { across: Vec = Vec(1, 0), down: Vec = Vec(0, 1), origin: Vec = Vec(0, 0) }

fn Transform.stretch(self, step: Vec) -> Vec { @across * step.x + @down * step.y }

pub fn Transform.apply(self, point: Vec) -> Vec { @origin + @stretch(point) }

pub fn Transform.after(self, inner: Transform) -> Transform {
  Transform {
    across: @stretch(inner.across),
    down: @stretch(inner.down),
    origin: @apply(inner.origin),
  }
}

// Reads a list such as "translate(10 20) rotate(45)".
pub fn read(text: Str) -> Transform? {
  var whole = Transform {}
  for call in text.split(')') {
    (name, some(arguments)) = call.cut('(') else continue
    numbers = try svg_numbers.all_in(arguments.replace("px", " ").replace("deg", " "))
    whole = whole.after(try read_one(name.replace(",", "").trim(), numbers))
  }

  whole
}

fn read_one(name: Str, numbers: [F64]) -> Transform? {
  match (name, numbers) {
    ("translate", [x]) => Transform { origin: Vec(x, 0) }
    ("translate", [x, y]) => Transform { origin: Vec(x, y) }
    ("scale", [both]) => Transform { across: Vec(both, 0), down: Vec(0, both) }
    ("scale", [x, y]) => Transform { across: Vec(x, 0), down: Vec(0, y) }
    ("rotate", [degrees]) => rotation(degrees, Vec(0, 0))
    ("rotate", [degrees, x, y]) => rotation(degrees, Vec(x, y))
    ("skewX", [degrees]) => Transform { down: Vec(degrees.to_radians().tan(), 1) }
    ("skewY", [degrees]) => Transform { across: Vec(1, degrees.to_radians().tan()) }
    ("matrix", [a, b, c, d, x, y]) => Transform {
      across: Vec(a, b),
      down: Vec(c, d),
      origin: Vec(x, y),
    }
    else => none
  }
}

fn rotation(degrees: F64, pivot: Vec) -> Transform {
  across = Vec.toward(degrees.to_radians())
  Transform { across, down: across.turned(), origin: pivot }.after(Transform { origin: -pivot })
}
