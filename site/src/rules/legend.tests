import ./patterns { to_unicode }

fn keys_of(names: [Str], wishes: Map<Text, Key> = Map()) -> List<Key> {
  Legend(names.map(name => label_of(name)), wishes).entries.map(entry => entry.key)
}

test "a key comes from a name's initials, or its first letters" {
  expect keys_of(["Waiting room", "Stairs", "Store", "Étage"]) == ["wr", "st", "so", "et"]
}

test "a name that's repeated has one entry" {
  expect keys_of(["Fire exit", "Lift", " FIRE  exit "]) == ["fx", "li"]
}

test "a key has a dot in the bottom row, and isn't a braille short form" {
  expect keys_of(["Bed", "Blue", "Front"]) == ["bk", "bu", "fo"]
}

test "a name with no letters still gets a key" { expect keys_of(["2104", "出口"]) == ["ak", "am"] }

test "a key that's chosen by hand is kept for its label, but never given twice" {
  var wishes = Map<Text, Key>()
  wishes["store"] = "st"
  wishes["studio"] = "st"
  expect keys_of(["Stairs", "Store", "Studio"], wishes) == ["sa", "st", "su"]
}

test "every key is spelled as its two letters are in a name" {
  key: Key = "{Char(each(alphabet.bytes))}{Char(each(alphabet.bytes))}"
  expect braille.translate(key) == spelled(key)
}

test "a wish for a key that's easy to misread is passed over" {
  var wishes = Map<Text, Key>()
  wishes["hall"] = each("ha", "bl")
  expect keys_of(["Hall"], wishes) == ["hl"]
}

test "every key that can be given has dot 3 or dot 6" {
  expect readable_keys.all(key => spelled(key).any(cell => (cell & 0b100_100) != 0))
}

test "a no-break space doesn't make a name into another" {
  expect keys_of(["Exam room", "Exam\u{a0}room", "Exam\u{2009} room"]) == ["er"]
}

test "a key is two letters or one to three digits, and nothing else" {
  expect ["zz", "5", "12", "007"].all(text => Key.of(text) is not none)
  expect ["", "z", "zzz", "1a", "a1", "3.2", "1234", "-1", "+1", "1 2", "²", "١"].all(
    text => Key.of(text) is none
  )
}

test "a number is its sign and then a cell for each digit, with any zeros in front" {
  keys: List<Key> = ["101", "12", "5", "007", "gy"]
  expect keys.map(key => to_unicode(spelled(key))) == ["⠼⠁⠚⠁", "⠼⠁⠃", "⠼⠑", "⠼⠚⠚⠛", "⠛⠽"]
}

test "every number is spelled as it is in a name" {
  width = each(1, 2, 3)
  for number in 0..1000 {
    key: Key = number.zero_pad(width)
    expect braille.translate(key) == spelled(key)
  }
}

test "a name's last word of one to three digits is its key" {
  expect keys_of(["101 Office", "Floor 2 room 14", "Room 9", "Room 007", "7", "Bay 0 of 2104"])
    == ["101", "14", "9", "007", "7", "0"]
  expect keys_of(["  Room\u{a0}12 ", "出口 3"]) == ["12", "3"]
}

test "digits in a longer word, and signs that only look like them, give letters" {
  expect keys_of(["Room 12b", "Lab 3.2", "Suite 2104"]) == ["rb", "la", "su"]
  expect keys_of(["Room {each("#12", "12,", "-1", "1-2", "²", "½", "１２", "١٢")}"]) == ["ro"]
}

test "a number goes to the first name that has it, and the next gets letters" {
  expect keys_of(["Room 14", "Floor 2 room 14", "ROOM 14", "Lab 014"]) == ["14", "fl", "014"]
}

test "a chosen key beats a name's own number, and a later name's choice beats it too" {
  var wishes = Map<Text, Key>()
  wishes["gym"] = "12"
  wishes["101"] = "zz"
  wishes["dropped"] = "9"
  expect keys_of(["Room 12", "101", "Gym", "Lab 101", "Room 9"], wishes)
    == ["ro", "zz", "12", "101", "9"]
}

test "numbers are ranked by value, with the shorter first in a tie, and then letters" {
  keys: List<Key> = ["0", "00", "000", "7", "07", "007", "9", "14", "099", "101", "999", "ak", "gy"]
  expect keys.reversed().sorted_by(key => rank(key)) == keys
}
