// Gives each label a short key of its own.
import unicode
import ./braille { Cell }

// A key is two letters, or a number of one to three digits.
pub type Key = Text
  where (it.size == 2 and it.bytes.all(letter => letter is 'a'..='z')) or is_number(it)

fn is_number(word: Str) -> Bool {
  1 <= word.size <= 3 and word.bytes.all(digit => digit is '0'..='9')
}

// The diagram and the legend both write a key with this.
pub fn spelled(key: Key) -> List<Cell> {
  if is_number(key) {
    return [braille.number_sign] + key.bytes.map(digit => braille.digit(digit))
  }

  [braille.letter(key[0]), braille.letter(key[1])]
}

// What a braille reader takes a cell for, after a number sign. These are from the standard's chart,
// where dots 1, 2, 4 and 5 count for 1, 2, 8 and 16.
spec fn digit_felt(cell: Cell) -> u8? {
  match cell {
    1 => '1'
    3 => '2'
    9 => '3'
    25 => '4'
    17 => '5'
    11 => '6'
    27 => '7'
    19 => '8'
    10 => '9'
    26 => '0'
    else => none
  }
}

// A key that starts with a digit is dots 3456 and then just its digits. No other key has that sign.
pub proof fn numbers_read_as_printed(key: Key) {
  spec cells = spelled(key)
  claim if key[0].is_digit() {
    cells.size == key.size + 1
      and cells[0] == 60
      and every i in 0..key.size { digit_felt(cells[i + 1]) == key[i] }
  } else {
    not cells.has(60)
  }
}

// Keys that differ in print differ under the finger too.
pub proof fn keys_feel_different(a: Key, b: Key) {
  require a != b
  claim spelled(a) != spelled(b)
}

// Keys are sorted by this. Numbers come first, by value and then by length, and letters follow.
pub fn rank(key: Key) -> (Int, Int, Key) { (key.to_int() else Int.max_value(), key.size, key) }

// Whether the legend may list one key ahead of another.
pub spec fn may_precede(a: Key, b: Key) -> Bool {
  match (a[0].is_digit(), b[0].is_digit()) {
    (true, true) => value_of(a) < value_of(b) or (value_of(a) == value_of(b) and a.size <= b.size)
    (true, false) => true
    (false, true) => false
    (false, false) => a <= b
  }
}

pub proof fn ranks_are_in_order(a: Key, b: Key) {
  claim if rank(a) <= rank(b) { may_precede(a, b) }
}

spec fn value_of(digits: [u8]) -> Int {
  last = digits.last() else return 0
  10 * value_of(digits[..digits.size - 1]) + Int(last) - 48
}

// Contracted braille reads these as whole words, such as "about" and "blind".
const short_forms = "ab ac af ag al bl cd ei fr gd hm ll lr pd qk sd td tm tn wd xf xs yr"

const alphabet = "abcdefghijklmnopqrstuvwxyz"

// Names that differ only in capitals or spacing are one label.
pub fn label_of(name: Str) -> Text { unicode.words(unicode.name_key(name)).join(" ") }

pub data Entry { key label: Text, key: Key }

pub type Legend { pub readonly entries: List<Entry> }
  // No key is listed twice, and no label has two keys.
  claim every later in 0..@entries.size {
    every earlier in 0..later {
      @entries[earlier].key != @entries[later].key
        and @entries[earlier].label != @entries[later].label
    }
  }

// Lists the labels in the order that they first come. `wishes` has the keys that were chosen by
// hand.
pub fn Legend.new(labels: [Text], wishes: Map<Text, Key>) -> Legend {
  claim every label in labels {
    any entry in result.entries { entry.label == label }
  }

  claim every entry in result.entries { labels.has(entry.label) }

  // A choice by hand comes first, and then the number in the name.
  claim every entry in result.entries { has_its_wish(entry, labels, wishes) }
  claim every entry in result.entries { has_its_number(entry, result.entries, labels, wishes) }

  // A reader would take any number for the one on the door, so the page never makes one up.
  claim every entry in result.entries { has_no_stray_number(entry, wishes) }

  reserved = labels.filter_map(label => copy wishes.get(label))
  var legend = Legend { entries: [] }
  for label in labels {
    invariant every it in legend.entries {
      labels.has(it.label) and has_its_wish(it, labels, wishes)
    }

    invariant every it in legend.entries {
      wishes.get(it.label) == it.key or not reserved.has(it.key)
    }

    if legend.entries.any(entry => entry.label == label) { continue }
    key = legend.free_key(label, wishes.get(label), reserved)
    legend.entries.push(Entry { label, key })
  }

  legend
}

// It has the readable key that was chosen for it, unless that was chosen for another label too.
spec fn has_its_wish(entry: Entry, labels: [Text], wishes: Map<Text, Key>) -> Bool {
  wish = wishes.get(entry.label) else return true
  entry.key == wish
    or not is_readable(wish)
    or any other in labels { other != entry.label and wishes.get(other) == wish }
}

// With no choice made, it has its number, unless another label has that or was given it by hand.
spec fn has_its_number(entry: Entry, all: [Entry], labels: [Text], wishes: Map<Text, Key>) -> Bool {
  number = number_in(entry.label) else return true
  is_in_use = any it in all { it.key == number }
  wishes.has(entry.label) or is_in_use or any other in labels { wishes.get(other) == number }
}

spec fn has_no_stray_number(entry: Entry, wishes: Map<Text, Key>) -> Bool {
  not is_number(entry.key)
    or wishes.get(entry.label) == entry.key
    or number_in(entry.label) == entry.key
}

pub fn Legend.position(self, label: Str) -> Int? {
  @entries.find_where(entry => entry.label == label)
}

fn Legend.has_key(self, key: Str) -> Bool { @entries.any(entry => entry.key == key) }

fn Legend.free_key(self, label: Str, wish: Key?, reserved: [Key]) -> Key {
  claim not @has_key(result)
  claim wish == result or not reserved.has(result)
  claim if wish is some(key) and is_readable(key) { result == key or @has_key(key) }
  claim if wish is none and number_in(label) is some(key) {
    result == key or @has_key(key) or reserved.has(key)
  }

  claim not is_number(result) or wish == result or number_in(label) == result

  // The page refuses a key that's easy to misread, but a working copy might still hold one.
  if wish is some(key) and is_readable(key) and not @has_key(key) { return key }
  if number_in(label) is some(key) and not @has_key(key) and not reserved.has(key) { return key }
  prove readable_keys.all(key => not is_number(key))
  for key in keys_for(label) + readable_keys {
    if not @has_key(key) and not reserved.has(key) { return key }
  }

  panic("a drawing has fewer parts than there are keys")
}

// Only the last number counts, so "Floor 2 room 14" is never 2, even if 14 is taken.
fn number_in(label: Str) -> Key? { Key.of(try label.words().list().last_where(is_number)) }

pub const readable_keys: List<Key> =
  alphabet.bytes.flat_map(first => keys_from(first, alphabet.bytes))

// The keys that would remind someone of a label, best first. They begin with its first letter, and
// go on with another word's initial, or else a later letter.
fn keys_for(label: Str) -> List<Key> {
  claim every key in result { not is_number(key) }

  plain = braille.simplified(label)
  initials = plain.words().list().filter_map(word => word.bytes.first_where(is_letter))
  letters = plain.bytes.filter(is_letter)
  first = letters.first() else return []
  keys_from(first, concat([initials[1..], letters[1..], alphabet]))
}

fn keys_from(first: u8, seconds: [u8]) -> List<Key> {
  claim if is_letter(first) {
    every key in result { not is_number(key) }
  }

  seconds
    .filter_map(second => Key.of("{Char(first)}{Char(second)}"))
    .filter(key => is_readable(key))
}

fn is_letter(byte: u8) -> Bool { byte is 'a'..='z' }

// The letters a to j have no dot in the bottom row, so a finger that met two of them alone couldn't
// tell how high in their cells they stood. A number's sign has two.
pub fn is_readable(key: Str) -> Bool {
  is_number(key) or (key.bytes.any(letter => letter > 'j') and not short_forms.contains(key))
}
