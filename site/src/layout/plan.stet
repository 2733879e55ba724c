// Works out the whole raised diagram from a drawing. Lines go down first, then the keys in the
// spaces between them, and last the textures in what's left.
import ../geometry/grid { Rect, mm }
import ../rules/drawing { Drawing }
import ../rules/legend { Entry, Legend }
import ../rules/texturing { Border, Texturing }
import ./features { Feature, Fit }
import ./hatching { Coverage }
import ./legend_pages { Row, Swatch, keys_of, keys_on }
import ./openings
import ./pages { Page }
import ./placing { Tag }
import ./promises {
  are_contacts, are_distinct, are_kept_areas, is_as_wished, is_explained, leads_to_own_row,
  lists_every_name, names_a_kept_part,
}
import ./regions { Regions }

// The drawing keeps further from the paper's edge than a key must, which leaves room for the keys
// that don't fit inside it.
const drawing_margin = 19 * mm
const key_margin = 7 * mm

pub type Plan {
  pub readonly diagram: Page,
  pub readonly legend: List<Page>,
  pub readonly rows: List<Row>,
  pub readonly features: List<Feature>,
  pub readonly regions: Regions,
  pub readonly fit: Fit,
  pub readonly tags: List<Tag>,
  pub readonly texturing: Texturing,

  // For each border, two regions that meet there, by their places in the stack.
  pub readonly contacts: Map<Border, (Int, Int)>,

  // How well its texture covers each region, by its part.
  pub readonly coverage: Map<Int, Coverage>,

  // How wide each doorway's gap is, by its part. One that opens no wall isn't listed.
  pub readonly gap_widths: Map<Int, F64>,
}
  claim every border, pair in @contacts { promises.lies_between(border, pair, @regions) }

pub fn Plan.new(source: Drawing) -> Plan {
  spec areas = result.regions
  claim features.are_kept_parts(result.features, source)
  claim are_kept_areas(areas.stack, source)

  // The texturing is given every pair that touches at the trainer's finger spacing, and no other.
  claim are_contacts(result.contacts, areas, F64(source.finger_spacing * 10))
  claim result.texturing.borders == result.contacts.keys()

  // Each region is filled once, with the texture that was checked for clashes. That's the one in
  // the legend, and the one that was chosen by hand, if any was.
  claim hatching.fill.calls.size == areas.stack.size
  claim every hatching.fill(_, filled, drawn, _, _, _) returned _ {
    result.texturing.textures.get(filled.label) == drawn
  }

  claim every region in areas.stack { is_as_wished(region.label, source, result.texturing) }

  // A name's row shows the texture, the symbol or the line of each of its parts, and nothing else.
  claim every row in result.rows {
    is_explained(row.label, row.swatches, result.features, result.texturing)
  }

  // Every kept name is in the legend once, with a key of its own.
  claim lists_every_name(result.rows, source) and are_distinct(result.rows)
  claim every row in result.rows { names_a_kept_part(row, source) }
  claim result.legend.flat_map(page => keys_on(page)) == keys_of(result.rows)

  // Numbers come first, by value, with the shorter first in a tie. Letters follow, alphabetically.
  claim promises.are_in_order(result.rows)

  // The key that's written for a part is its label's key in the legend.
  claim every tag in result.tags { leads_to_own_row(tag, result.rows, source) }
  claim placing.are_written(result.tags, result.diagram.raised.words)

  // A doorway's key has a lead line, or else is twice as far from any other name's doorway.
  claim every tag in result.tags { placing.is_at_own_doorway(tag, result.features) }

  paper = source.page()
  (blank, top) = pages.with_heading(paper, source.title)
  room = Rect { ..paper.grown(-drawing_margin), top: top + 6 * mm }
  (all, fit) = (features.arrange(source, room), Fit(source, room))
  frame = Rect { ..paper.grown(-key_margin), top }
  regions = Regions(all)
  keys = Legend(all.map(it => it.label).filter(label => not label.is_empty()), source.keys)
  contacts = find_contacts(regions, F64(source.finger_spacing * mm))
  fills = choose_textures(source, regions, contacts.keys())

  var diagram = blank
  for stroke in all.flat_map(feature => feature.strokes()) {
    if not diagram.raised.draw(stroke) { panic("the frame is clear of the title") }
  }

  tags = placing.place_keys(edit diagram.raised, all, regions, frame, keys)
  var coverage = Map<Int, Coverage>()
  for region in regions.stack {
    fill = fills.textures[region.label]
    coverage[region.part] = hatching.fill(edit diagram.raised, region, fill, all, regions, tags)
  }

  rows = legend_rows(keys, source, all, fills)
  var sheets = legend_pages.lay_out(paper, source.title, rows)
  if not source.has_captions {
    diagram.captions.clear()
    for edit page in sheets { page.captions.clear() }
  }

  Plan {
    diagram,
    legend: sheets,
    rows,
    features: all,
    regions,
    fit,
    tags,
    texturing: fills,
    contacts,
    coverage,
    gap_widths: openings.gap_widths(all),
  }
}

pub fn Plan.pages(self) -> List<Page> { [@diagram] + @legend }

pub fn Plan.row_for(self, label: Str) -> Row? { @rows.first_where(row => row.label == label) }

fn find_contacts(areas: Regions, spacing: F64) -> Map<Border, (Int, Int)> {
  claim are_contacts(result, areas, spacing)

  var contacts = Map<Border, (Int, Int)>()
  for (upper, lower) in areas.touching(spacing) {
    (a, b) = (areas.stack[upper].label, areas.stack[lower].label)
    border = if a < b { Border { a, b } } else { Border { a: b, b: a } }
    contacts[border] = (upper, lower)
  }

  contacts
}

// An area with no name is smooth, since the legend couldn't explain a texture there.
fn choose_textures(source: Drawing, areas: Regions, borders: [Border]) -> Texturing {
  claim result.borders == borders
  claim every region in areas.stack { is_as_wished(region.label, source, result) }

  labels = areas.stack.sorted_by(region => region.part).map(region => region.label)
  var wishes = source.textures
  wishes[""] = :smooth
  Texturing(labels, borders, wishes)
}

// The rows are in the order of their keys, since a key is what the reader looks up.
fn legend_rows(keys: Legend, source: Drawing, all: [Feature], fills: Texturing) -> List<Row> {
  proved require every entry in keys.entries {
    any feature in all { feature.label == entry.label }
  }

  claim is_permutation(result.map(row => Entry { label: row.label, key: row.key }), keys.entries)
  claim are_distinct(result) and promises.are_in_order(result)
  claim every row in result { is_explained(row.label, row.swatches, all, fills) }

  claim every entry in keys.entries {
    any row in result { row.label == entry.label and row.key == entry.key }
  }

  claim every row in result {
    any entry in keys.entries { row.label == entry.label }
  }

  claim every row in result {
    any feature in all {
      feature.label == row.label and row.name == source.describe(feature.part)
    }
  }

  sorted = keys.entries.sorted_by(entry => legend.rank(entry.key))
  prove every i in 1..sorted.size { legend.may_precede(sorted[i - 1].key, sorted[i].key) } by {
    legend.ranks_are_in_order(sorted[i - 1].key, sorted[i].key)
  }

  sorted.map(entry => {
    feature = example_of(entry.label, all)
    Row {
      label: entry.label,
      key: entry.key,
      name: source.describe(feature.part),
      swatches: swatches_for(entry.label, all, fills),
    }
  })
}

// The part whose spelling of a name goes in the legend, which is an area if there is one.
fn example_of(label: Str, all: [Feature]) -> Feature {
  claim any feature in all { identical(feature, result) }
  claim every feature in all {
    if feature.label == label {
      result.label == label and (feature.role != :area or result.role == :area)
    }
  }

  all.min_by(it => (it.label != label, it.role != :area)) else panic("a label has a feature")
}

fn swatches_for(label: Str, all: [Feature], fills: Texturing) -> List<Swatch> {
  claim is_explained(label, result, all, fills)

  named = all.filter(it => it.label == label).sorted_by(it => Int(it.role))
  var swatches = List<Swatch>()
  for at, feature in named {
    invariant is_explained(label, swatches, named[..at], fills)

    swatch = swatch_of(feature, fills)
    if not swatches.has(swatch) { swatches.push(swatch) }
  }

  swatches
}

fn swatch_of(feature: Feature, fills: Texturing) -> Swatch {
  claim promises.feels_like(result, feature, fills)

  match feature.role {
    :area => :area(fills.textures[feature.label])
    :landmark => :landmark(feature.symbol else panic("a landmark has a symbol"))
    :wall => :wall
    :route => :route
    :doorway => :doorway
  }
}
