import ./braille { Cell }

// Spells cells with Unicode's braille patterns, so that a test can be read.
pub fn to_unicode(cells: [Cell]) -> Text {
  var text = ""
  for cell in cells { text.push_char(Char(0x2800 + cell)) }

  text
}
