// Works out what a doorway cuts from the walls.
import ../geometry/band { Band }
import ../geometry/grid { mm }
import ../geometry/plane { Segment }
import ./features { Feature }
import ./pen

// A doorway opens any wall that's this near it, so it needn't be drawn exactly on one.
pub const door_reach = F64(2 * mm)

// The sine of the largest angle at which a wall still runs alongside a doorway.
const most_slant = (20.0).to_radians().sin()

pub type Opening { door: Band, reach: F64 }

pub fn Opening.new(doorway: Feature) -> Opening {
  Opening { door: Band.covering(doorway.outline), reach: doorway.reach }
}

// A wall's round end reaches past its line, so an opening is a little longer than its door.
pub fn Opening.band_for(self, edge: Segment) -> Band {
  is_alongside = @reach > door_reach and @door.slant_of(edge) <= most_slant
  @door.grown(F64(pen.width(:wall)) / 2.0, if is_alongside { @reach } else { door_reach })
}

// The pieces of a wall's edge that are still drawn.
pub fn remains_of(edge: Segment, all: [Opening]) -> List<Segment> {
  band.rub_out(edge, all.map(it => it.band_for(edge)))
}

// One edge of a wall, with the band that's laid across it and the piece that this takes out.
pub type Cut { edge: Segment, band: Band, pub readonly piece: Segment }

pub fn Opening.cuts_in(self, all: [Feature]) -> List<Cut> {
  var cuts = List<Cut>()
  for wall in all {
    if not wall.has_walls() { continue }
    for edge in wall.outline {
      across = @band_for(edge)
      (start, end) = across.crossing(edge) else continue
      cuts.push(Cut { edge, band: across, piece: edge.part(start, end) })
    }
  }

  cuts
}

// The width of each doorway that opens a wall, by its part.
pub fn gap_widths(all: [Feature]) -> Map<Int, F64> {
  var widths = Map<Int, F64>()
  for door in all {
    if door.role == :doorway and Opening(door).width_in(all) is some(width) {
      widths[door.part] = width
    }
  }

  widths
}

// The bare paper in a doorway's gap, if it opens any wall. Where two rooms meet, one gap may be a
// short piece of each one's edge. So this measures the band's chord, as if the edge ran right on.
fn Opening.width_in(self, all: [Feature]) -> F64? {
  chords = @cuts_in(all).filter_map(cut => cut.band.chord(cut.edge))
  widest = try chords.map(chord => chord.length()).max()
  max(widest - F64(pen.width(:wall)), 0.0).round()
}
