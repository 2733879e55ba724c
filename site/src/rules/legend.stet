// Gives each label a short key of its own.
import unicode
import ./braille { Cell }

// A key is two letters, or a number of one to three digits.
pub type Key = Text
  where (it.size == 2 and it.bytes.all(letter => letter is 'a'..='z')) or is_number(it)

fn is_number(word: Str) -> Bool {
  1 <= word.size <= 3 and word.bytes.all(digit => digit is '0'..='9')
}

// The diagram and the legend both write a key with this.
pub fn spelled(key: Key) -> List<Cell> {
  if is_number(key) {
    return [braille.number_sign] + key.bytes.map(digit => braille.digit(digit))
  }

  [braille.letter(key[0]), braille.letter(key[1])]
}

// Keys that differ in print differ under the finger too.
pub proof fn keys_feel_different(a: Key, b: Key) {
  require a != b
  claim spelled(a) != spelled(b)
}

// Keys are sorted by this. Numbers come first, by value and then by length, and letters follow.
pub fn rank(key: Key) -> (Int, Int, Key) { (key.to_int() else Int.max_value(), key.size, key) }

// Contracted braille reads these as whole words, such as "about" and "blind".
const short_forms = "ab ac af ag al bl cd ei fr gd hm ll lr pd qk sd td tm tn wd xf xs yr"

const alphabet = "abcdefghijklmnopqrstuvwxyz"

// Names that differ only in capitals or spacing are one label.
pub fn label_of(name: Str) -> Text { unicode.words(unicode.name_key(name)).join(" ") }

pub data Entry { key label: Text, key: Key }

pub type Legend { pub readonly entries: List<Entry> }
  // No key is listed twice, and no label has two keys.
  claim every later in 0..@entries.size {
    every earlier in 0..later {
      @entries[earlier].key != @entries[later].key
        and @entries[earlier].label != @entries[later].label
    }
  }

// Lists the labels in the order that they first come. `wishes` has the keys that were chosen by
// hand.
pub fn Legend.new(labels: [Text], wishes: Map<Text, Key>) -> Legend {
  claim every label in labels {
    any entry in result.entries { entry.label == label }
  }

  claim every entry in result.entries { labels.has(entry.label) }

  reserved = labels.filter_map(label => copy wishes.get(label))
  var legend = Legend { entries: [] }
  for label in labels {
    if legend.entries.any(entry => entry.label == label) { continue }
    key = legend.free_key(label, wishes.get(label), reserved)
    legend.entries.push(Entry { label, key })
  }

  legend
}

pub fn Legend.position(self, label: Str) -> Int? {
  @entries.find_where(entry => entry.label == label)
}

fn Legend.has_key(self, key: Str) -> Bool { @entries.any(entry => entry.key == key) }

fn Legend.free_key(self, label: Str, wish: Key?, reserved: [Key]) -> Key {
  claim not @has_key(result)

  // The page refuses a key that's easy to misread, but a working copy might still hold one.
  if wish is some(key) and is_readable(key) and not @has_key(key) { return key }
  if number_in(label) is some(key) and not @has_key(key) and not reserved.has(key) { return key }
  for key in keys_for(label) + readable_keys {
    if not @has_key(key) and not reserved.has(key) { return key }
  }

  panic("a drawing has fewer parts than there are keys")
}

// Only the last number counts, so "Floor 2 room 14" is never 2, even if 14 is taken.
fn number_in(label: Str) -> Key? { Key.of(try label.words().list().last_where(is_number)) }

pub const readable_keys: List<Key> =
  alphabet.bytes.flat_map(first => keys_from(first, alphabet.bytes))

// The keys that would remind someone of a label, best first. They begin with its first letter, and
// go on with another word's initial, or else a later letter.
fn keys_for(label: Str) -> List<Key> {
  plain = braille.simplified(label)
  initials = plain.words().list().filter_map(word => word.bytes.first_where(is_letter))
  letters = plain.bytes.filter(is_letter)
  first = letters.first() else return []
  keys_from(first, concat([initials[1..], letters[1..], alphabet]))
}

fn keys_from(first: u8, seconds: [u8]) -> List<Key> {
  seconds
    .filter_map(second => Key.of("{Char(first)}{Char(second)}"))
    .filter(key => is_readable(key))
}

fn is_letter(byte: u8) -> Bool { byte is 'a'..='z' }

// The letters a to j have no dot in the bottom row, so a finger that met two of them alone couldn't
// tell how high in their cells they stood. A number's sign has two.
pub fn is_readable(key: Str) -> Bool {
  is_number(key) or (key.bytes.any(letter => letter > 'j') and not short_forms.contains(key))
}
