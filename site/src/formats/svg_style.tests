import ./svg_fixtures { Thing, empty_office, in_office, names_in, ways_to_declare }
import ./svg_reader { read }

const old_layers = `<svg><style>.a, .old { display: none }</style>` + """
  <rect width="130" height="120"/><rect x="130" width="129" height="120"/>
  <text x="30" y="50">Office</text><text x="160" y="50">Gym</text>
  <g class="layer old"><rect id="Cupboard" x="5" y="90" width="20" height="20"/><text x="30" y="70">Kitchen</text></g>
  <g visibility="hidden"><rect id="Lift" x="220" y="90" width="20" height="20"/><text x="160" y="70">Store</text></g></svg>
  """

test "a layer that's hidden by a class or by visibility gives no parts and no names" {
  expect names_in(old_layers) == ["Office", "Gym"] and read(old_layers).skipped == 0
  with_lift = old_layers.replace(`id="Lift"`, `id="Lift" visibility="visible"`)
  expect names_in(with_lift) == ["Office", "Gym", "Lift"] and read(with_lift).skipped == 0
}

fn any_hiding() -> (Text, Text) {
  (name, value) = each(("display", "none"), ("visibility", "hidden"), ("visibility", "collapse"))
  each(ways_to_declare(name, value, "Old"))
}

test "whatever is hidden, in whichever way, might as well not be there" {
  set_time_limit(120s)
  (attributes, sheet) = any_hiding()
  thing = each(Thing.all)
  markup = if thing.takes_attributes() and each(true, false) {
    thing.given(attributes)
  } else {
    inherited = each("", "visibility='inherit'", "style='visibility: unset' display='inline'")
    "<g {attributes}><a>{thing.given(inherited)}</a></g>"
  }

  expect in_office(markup, sheet) == read(empty_office)
}

test "what's made visible in a hidden group is read as usual, unless the group isn't displayed" {
  set_time_limit(120s)
  (hiding, sheet) = any_hiding()
  (showing, more) = each(ways_to_declare("visibility", "visible", "new"))
  thing = each(Thing.all.filter(it => it.takes_attributes()))
  is_displayed = not "{hiding}{sheet}".lower_ascii().contains("display")
  expect in_office("<g {hiding}>{thing.given(showing)}</g>", sheet + more)
    == in_office(if is_displayed { thing.given("") } else { "" }, "")
}

test "what's made visible in a hidden group that can't be placed is counted" {
  group = "<g visibility='hidden' style='transform: scale(2)'>"
  picture = read("<svg>{group}<circle r='1'/><circle r='2' visibility='visible'/></g></svg>")
  expect picture.shapes.is_empty() and picture.skipped == 1
}

test "where declarations disagree, the one that a browser follows decides" {
  (name, off, on) = each(("display", "none", "inline"), ("visibility", "hidden", "visible"))
  (loser, winner) = each((off, on), (on, off))
  (lose, win) = ("{name}: {loser}", "{name}: {winner}")
  (attributes, sheet) = each<(Text, Text)>(
    ("{name}='{loser}'", ".a \{{win}\}"),
    ("{name}='{loser}' style='{win}'", ".a \{{lose}\}"),
    ("style='{lose}; {win}'", ""),
    ("style='{win} !important; {lose}'", ".a \{{lose} !important\}"),
    ("style='{lose}'", ".a \{{win} ! important\} .b \{{lose}\}"),
    ("", ".a \{{lose}\} .b \{{win}\}"),
    ("", ".a \{{lose}\} .b \{{lose}\}</style><style>.a \{{win}\}"),
    ("", ".a \{{win}\} @media print \{ .a \{{lose}\} \}</style><style media='print'>.a \{{lose}\}"),
    ("{name}='{winner}'", ".A, .ab, .c .a, .a.c, .a:hover, a \{{lose}\} /* .a \{{lose}\} */"),
  )
  picture = read("<svg><style>{sheet}</style><circle r='1' class='a b' {attributes}/></svg>")
  expect picture.shapes.is_empty() == (winner == off)
}
