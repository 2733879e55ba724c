import ./svg_fixtures { gym, keyed, names_in, names_of, room_101 }
import ./svg_reader { read }

test "names come from titles, writing and ids" {
  picture = read("""
    <svg><title>My  flat</title>
    <rect id="outer_wall" width="90" height="90"/>
    <rect id="a" width="40" height="40"/><text x="9" y="9"><tspan>Tea</tspan> <tspan>room</tspan></text>
    <rect id="b" x="50" width="9" height="9"><title>Pots &amp; pans</title></rect>
    <rect id="rect812" y="50" width="9" height="9"/></svg>
    """)
  expect picture.title == "My flat"
  expect names_of(picture) == ["outer wall", "Tea room", "Pots & pans", ""]
}

test "what's written in a room beats an editor's name for it, but not its own title" {
  attribute = each("data-name", "inkscape:label")
  left = "<rect width='130' height='120' {attribute}='Rectangle 12'>"
  right = "</rect><rect x='130' width='129' height='120' {attribute}='Rectangle 13'/>"
  expect keyed(read("<svg>{left}{right}{room_101}{gym}</svg>")) == ["Room 101: 101", "Gym: gy"]
  expect keyed(read("<svg>{left}{right}{room_101}</svg>")) == ["Room 101: 101", "Rectangle 13: 13"]
  expect names_in("<svg>{left}<title>Office</title>{right}{room_101}{gym}</svg>")
    == ["Office", "Gym"]
}

test "of all the names that a shape has, it takes the best" {
  ranked = ["Title", "Aria", "Writing", "Group", "Inkscape", "Data", "Id"]
  var given = List<Text>()
  for name in ranked {
    given.push(if each(true, false) { name } else { "" })
  }

  [title, aria, writing, group, inkscape, data, id] = given else panic("there are seven")
  labels = [("aria-label", aria), ("inkscape:label", inkscape), ("data-name", data), ("id", id)]
  attributes = labels.filter(it => not it.1.is_empty()).map(it => "{it.0}='{it.1}'").join(" ")
  shape = "<rect width='9' height='9' {attributes}><title>{title}</title></rect>"
  expect names_in(
    "<svg><g>{shape}<text x='1' y='5'>{writing}</text><title>{group}</title></g></svg>"
  ) == [given.first_where(it => not it.is_empty()) else ""]
}

test "a blank label from Inkscape is no name, and hides a data-name too" {
  expect names_in("<circle r='9' inkscape:label=' ' data-name='Data' id='Id'/>") == ["Id"]
}
