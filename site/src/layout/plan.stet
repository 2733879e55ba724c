// Works out the whole raised diagram from a drawing. Lines go down first, then the keys in the
// spaces between them, and last the textures in what's left.
import ../geometry/grid { Rect, mm }
import ../rules/drawing { Drawing }
import ../rules/legend { Entry, Legend }
import ../rules/texturing { Border, Texturing }
import ./features { Feature }
import ./hatching
import ./legend_pages { Row, Swatch }
import ./pages { Page, margin }
import ./placing { Surroundings, Tag }
import ./regions { Regions }

// This much paper is left round the drawing, for keys that don't fit inside it.
const verge = 6 * mm

pub data Plan {
  diagram: Page,
  legend: List<Page>,
  rows: List<Row>,
  around: Surroundings,
  tags: List<Tag>,
  texturing: Texturing,

  // How many strokes of texture each region got, by its part.
  stroke_counts: Map<Int, Int>,
}

pub fn Plan.new(source: Drawing) -> Plan {
  paper = source.page()
  (blank, top) = pages.with_heading(paper, source.title)
  frame = Rect { ..paper.grown(-margin), top }
  all = features.arrange(source, frame.grown(-verge))
  around = Surroundings { all, regions: Regions(all), frame }
  keys = Legend(all.map(it => it.label).filter(label => not label.is_empty()), source.keys)
  fills = choose_textures(source, around.regions)

  var diagram = blank
  for stroke in all.flat_map(feature => feature.strokes()) {
    if not diagram.raised.draw(stroke) { panic("the frame is clear of the title") }
  }

  tags = placing.place_keys(edit diagram.raised, around, keys)
  var stroke_counts = Map<Int, Int>()
  for region in around.regions.stack {
    fill = fills.textures[region.label]
    stroke_counts[region.part] = hatching.fill(edit diagram.raised, region, fill, around, tags)
  }

  rows = legend_rows(keys, source, all, fills)
  sheets = legend_pages.lay_out(paper, source.title, rows)
  Plan { diagram, legend: sheets, rows, around, tags, texturing: fills, stroke_counts }
}

pub fn Plan.row_for(self, label: Str) -> Row? { @rows.first_where(row => row.label == label) }

// An area with no name is smooth, since the legend couldn't explain a texture there.
fn choose_textures(source: Drawing, areas: Regions) -> Texturing {
  labels = areas.stack.sorted_by(region => region.part).map(region => region.label)
  var borders = Set<Border>()
  for (upper, lower) in areas.touching(F64(source.finger_spacing * mm)) {
    (a, b) = (areas.stack[upper].label, areas.stack[lower].label)
    borders.add(if a < b { Border { a, b } } else { Border { a: b, b: a } })
  }

  var wishes = source.textures
  wishes[""] = :smooth
  Texturing(labels, borders.keys(), wishes)
}

// The rows are in the order of their keys, since a key is what the reader looks up.
fn legend_rows(keys: Legend, source: Drawing, all: [Feature], fills: Texturing) -> List<Row> {
  claim is_permutation(result.map(row => Entry { label: row.label, key: row.key }), keys.entries)

  keys.entries.sorted_by(entry => entry.key).map(entry => {
    feature = example_of(entry.label, all)
    Row {
      label: entry.label,
      key: entry.key,
      name: source.describe(feature.part),
      swatch: swatch_of(feature, fills),
    }
  })
}

// If parts of several kinds share a name, it's the texture that most needs explaining.
fn example_of(label: Str, all: [Feature]) -> Feature {
  all.min_by(it => (it.label != label, it.role != :area)) else panic("a label has a feature")
}

fn swatch_of(feature: Feature, fills: Texturing) -> Swatch {
  match feature.role {
    :area => :area(fills.textures[feature.label])
    :landmark => :landmark(feature.symbol else panic("a landmark has a symbol"))
    :wall => :wall
    :route => :route
    :doorway => :doorway
  }
}
