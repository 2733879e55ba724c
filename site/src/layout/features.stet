// A feature is a part that's kept, at its place and size on the sheet.
import ../geometry/band { Band }
import ../geometry/grid { Rect, mm }
import ../geometry/plane { Segment, Vec }
import ../rules/drawing { Drawing, Role }
import ../rules/sheet { Stroke }
import ./openings { Opening }
import ./pen { Symbol }

// A route stops this far short of a symbol.
const symbol_margin = 1 * mm

// No finger could feel a bend that's smaller than this.
const finest_detail = 1.5

pub data Feature {
  key part: Int,
  label: Text,
  role: Role,
  symbol: Symbol?,
  outline: List<Segment>,
  bounds: Rect,

  // This is what's drawn of the outline, once doorways and landmarks have cut it.
  lines: List<Segment>,

  // How far to each side a doorway opens the walls that run alongside it.
  reach: F64 = 0.0,
}

pub fn Feature.width(self) -> Int { pen.width(@role) }

pub fn Feature.strokes(self) -> List<Stroke> { pen.strokes(@lines, @role) }

pub fn Feature.has_walls(self) -> Bool { @role is :area | :wall }

pub fn Feature.is_loop(self) -> Bool { @outline.first()?.from == @outline.last()?.to }

fn Feature.leads_to(self, other: Feature) -> Bool {
  @role == :route
    and other.role == :landmark
    and @outline.any(edge => Band.of(other.bounds).crossing(edge) is not none)
}

// Where a route that leads to a landmark is broken off, to make way for the symbol.
pub fn Feature.stops_at(self, other: Feature) -> List<Vec> {
  if not @leads_to(other) { return [] }
  clearing = other.bounds.grown(symbol_margin)
  @lines
    .flat_map(line => [line.from, line.to])
    .filter(end => clearing.encloses(plane.bounds_of([end])))
}

// Each kept part has a feature, with its label and its role, and there are no other features.
pub spec fn are_kept_parts(all: [Feature], source: Drawing) -> Bool {
  (every index in 0..source.parts.size {
    if source.parts[index].is_kept {
      any feature in all { feature.part == index }
    }
  }) and every feature in all { is_kept_part(feature, source) }
}

pub spec fn is_kept_part(feature: Feature, source: Drawing) -> Bool {
  source.parts.get(feature.part) is some(part)
    and part.is_kept
    and feature.label == part.label()
    and feature.role == part.role
}

// How a drawing's grid lies on the sheet.
pub data Fit { factor: F64, shift: Vec }

// Fits the kept parts to a frame, so dropping an outlying part makes the rest larger.
pub fn Fit.new(source: Drawing, frame: Rect) -> Fit {
  kept = source.parts.filter(part => part.is_kept)
  (low, high) = plane.extent(kept.flat_map(part => part.points()))
  factor = largest_factor(high - low, frame) * F64(source.scale) / 100.0
  Fit { factor, shift: plane.centre_of(frame) - (low + high) / 2.0 * factor }
}

pub fn Fit.to_sheet(self, point: Vec) -> Vec { point * @factor + @shift }

pub fn Fit.to_drawing(self, point: Vec) -> Vec { (point - @shift) / @factor }

pub fn arrange(source: Drawing, frame: Rect) -> List<Feature> {
  claim are_kept_parts(result, source)

  fit = Fit(source, frame)
  var features = List<Feature>(), symbols = Map<Text, Symbol>()
  for index, part in source.parts {
    invariant every feature in features { is_kept_part(feature, source) }
    invariant every i in 0..index {
      if source.parts[i].is_kept {
        any feature in features { feature.part == i }
      }
    }

    if not part.is_kept { continue }
    (label, role) = (part.label(), part.role)
    points = part.points().map(point => fit.to_sheet(point))
    symbol: Symbol? = if role == :landmark { symbol_for(label, edit symbols) } else { none }

    // A working copy may call an open line an area, and its texture would leak out.
    is_closed = part.is_closed or role == :area
    outline = match symbol {
      some(shape) => shape.outline(plane.centre_of(plane.bounds_of(points)))
      none => plane.edges(plane.simplified(points, finest_detail), is_closed)
    }

    bounds = plane.bounds_of(outline.flat_map(edge => [edge.from, edge.to]))
    reach = F64(part.reach) * fit.factor
    features.push(Feature {
      part: index,
      label,
      role,
      symbol,
      outline,
      bounds,
      lines: outline,
      reach,
    })
  }

  open_doorways(edit features)
  stop_routes_at_landmarks(edit features)
  features
}

fn largest_factor(size: Vec, frame: Rect) -> F64 {
  min(F64(frame.width()) / max(size.x, 1.0), F64(frame.height()) / max(size.y, 1.0))
}

// Once the symbols have all been used they come round again, which is warned of.
fn symbol_for(label: Str, edit symbols: Map<Text, Symbol>) -> Symbol {
  next = Symbol.all[symbols.size % Symbol.all.size]
  symbols.get_or_insert(label, next)
}

spec fn are_same_parts(after: [Feature], before: [Feature]) -> Bool {
  after.size == before.size and every i in 0..after.size {
    after[i].part == before[i].part
      and after[i].label == before[i].label
      and after[i].role == before[i].role
  }
}

fn open_doorways(edit features: List<Feature>) {
  claim are_same_parts(features, old features)

  doors = features.filter(it => it.role == :doorway).map(door => Opening(door))
  for edit feature in features {
    if feature.role == :doorway { feature.lines = [] }
    if feature.has_walls() {
      feature.lines = feature.outline.flat_map(edge => openings.remains_of(edge, doors))
    }
  }
}

// A symbol is known by its shape, which a line through it would spoil.
fn stop_routes_at_landmarks(edit features: List<Feature>) {
  claim are_same_parts(features, old features)

  symbols =
    features.filter(it => it.role == :landmark).map(it => Band.of(it.bounds.grown(symbol_margin)))
  for edit feature in features {
    if feature.role == :route {
      feature.lines = feature.outline.flat_map(edge => band.rub_out(edge, symbols))
    }
  }
}
