import ./patterns { to_unicode }

fn spelled(text: Str) -> Text { to_unicode(translate(text)) }

test "the alphabet" {
  expect spelled("abcdefghijklmnopqrstuvwxyz") == "⠁⠃⠉⠙⠑⠋⠛⠓⠊⠚⠅⠇⠍⠝⠕⠏⠟⠗⠎⠞⠥⠧⠺⠭⠽⠵"
}

test "a number has one sign, and a letter that could be a digit is marked" {
  expect spelled("1234567890") == "⠼⠁⠃⠉⠙⠑⠋⠛⠓⠊⠚"
  expect spelled("2.5") == "⠼⠃⠲⠑"
  expect spelled("2j 2k") == "⠼⠃⠰⠚\u{2800}⠼⠃⠅"
  expect spelled("1-2") == "⠼⠁⠤⠼⠃"
}

test "capitals, accents and extra spaces make no difference" {
  expect spelled("  CAFÉ   (b) ") == "⠉⠁⠋⠑\u{2800}⠐⠣⠃⠐⠜"
  expect unwritable("Café 2, (b)") == ""
}

test "a character with no braille is left out, and listed once" {
  expect spelled("1€a") == "⠼⠁⠰⠁"
  expect unwritable("1€a€ 出") == "€出"
}

test "lines break at spaces, and a split number gets its sign again" {
  expect wrap("ab cd efg", 5).map(line => to_unicode(line)) == ["⠁⠃\u{2800}⠉⠙", "⠑⠋⠛"]
  expect wrap("12345", 4).map(line => to_unicode(line)) == ["⠼⠁⠃⠉", "⠼⠙⠑"]
  expect wrap(" ", 4).is_empty()
}

test "no line is too long" (text: Text, extra: u8) {
  width = 2 + Int(extra) % 20
  expect wrap(text, width).all(line => line.size <= width)
}

test "one and a half isn't a hundred and twelve" { expect spelled("1½") == spelled("1 1/2") }

test "only a digit, a point or a comma can join two digits into one number" {
  for code in 1..0x3400 {
    between = "{Char(code)}"
    if unicode.is_digit(Char(code)) or unicode.mark_category(Char(code)) is not none { continue }
    if unicode.nfkd(between).bytes.all(it => it is '.' | ',') { continue }

    written = spelled("7{between}7")
    expect written.ends_with("⠼⠛") and written.size > "⠼⠛".size
    expect not letters[..10].has(translate("7{between}7")[2])
  }
}

test "a long run of characters that have no braille is wrapped in good time" {
  expect wrap("1{"出".repeat(30_000)}2", 9).map(line => to_unicode(line)) == ["⠼⠁⠼⠃"]
}

test "a long text is wrapped in good time, whatever it's made of" {
  piece = each("a", "7", "/", "½", "é", "\u{301}", "€", "出口", "出 ", "€\u{301}", "\u{200b}", "a€")
  expect wrap(piece.repeat(20_000), 9).all(line => line.size <= 9)
}
