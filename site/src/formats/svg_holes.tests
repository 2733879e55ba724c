import ./svg_fixtures { names_in }

const building = "M0 0H259V120H0Z"

test "a hole is named only by writing inside it, however it's drawn and its path is named" {
  hole = each(
    "M80 30H180V90H80Z",
    "M80 30V90H180V30Z",
    "M80.1 30h100.2v60h-100.2v-60",
    "M90 60a30 30 0 1 0 60 0a30 30 0 1 0-60 0",
    "M80 0H180V90H80Z",
  )
  is_hole_first = each(true, false)
  path = "<path d='{if is_hole_first { hole + building } else { building + hole }}'"
  markup = each(
    "{path}><title>Building</title></path>",
    "{path} id='Building'/>",
    "{path} aria-label='Building'/>",
    "<g>{path}/><title>Building</title></g>",
    "{path}/><text x='9' y='9'>Building</text>",
  )
  writing = each("", "Courtyard")
  transform = each("", "rotate(33) scale(-0.01 0.02)")
  names = names_in("<g transform='{transform}'>{markup}<text x='100' y='60'>{writing}</text></g>")
  expect names
    == if is_hole_first { [Text(writing), "Building"] } else { ["Building", Text(writing)] }
}

test "a piece that isn't wholly inside a closed piece of its own path keeps its name" {
  horseshoe = "M0 0H80V90H180V0H259V120H0Z"
  pieces: Text = each(
    "M0 0H100V120H0Z M150 0H259V120H150Z",
    "M0 0H100V120H0Z M100 0H259V120H100Z",
    "{building} M200 30H300V90H200Z",
    "{building} M259 120H0V0H259Z",
    "{building} M80 30H180V90H80",
    "M0 0H259V120H0 M80 30H180V90H80Z",
    "{horseshoe} M80 0H180V90H80Z",
    "{horseshoe} M40 30H220V60H40Z",
    "{building}'/><path id='Building' d='M80 30H180V90H80Z",
  )
  expect names_in("<svg><path id='Building' d='{pieces}'/></svg>") == ["Building", "Building"]
}

test "an island in a hole is inside another piece too" {
  expect names_in("<path id='Building' d='{building} M80 30H180V90H80Z M90 40h9v9z M300 0h9v9z'/>")
    == ["Building", "", "", "Building"]
}

test "a path may have as many pieces and corners as a drawing, one over another or nested" {
  step = each(0, 1)
  pieces = List.filled_by(500, i => {
    corners = plane.ring(Vec(0, 0), Vec(1, 1) * F64(600 - i * step), corners: 40)
    "M{corners.map(it => "{it.x} {it.y}").join(" ")}Z"
  })

  names = names_in("<path id='Building' d='{pieces.join("")}'/>")
  expect names.count(it => it == "Building") == if step == 0 { 500 } else { 1 }
}
