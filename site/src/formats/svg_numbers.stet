// Reads the numbers in SVG's attributes, which may be run together, as in "1.5.5-2".
import html { Tag }
import ../geometry/plane { Vec }

const separators = ascii_set(" ,\t\r\n")
const digits = ascii_set("0123456789")

pub type Numbers { text: Str, at: Int = 0 }

pub fn Numbers.new(text: Str) -> Numbers { Numbers { text } }

// The next byte that isn't a separator.
pub fn Numbers.peek(edit self) -> u8? {
  @at = @text.bytes.skip(@at, separators)
  @text.bytes.get(@at)
}

pub fn Numbers.byte(edit self) -> u8? {
  next = try @peek()
  @at += 1
  next
}

pub fn Numbers.number(edit self) -> F64? {
  _ = try @peek()
  bytes = @text.bytes
  var end = end_of_integer(bytes, @at)
  if bytes.get(end) == '.' { end = bytes.skip(end + 1, digits) }
  if bytes.get(end) is some('e' | 'E') and bytes[end_of_integer(bytes, end + 1) - 1].is_digit() {
    end = end_of_integer(bytes, end + 1)
  }

  value = try (try bytes[@at..end].utf8()).to_float()
  @at = end
  value
}

fn end_of_integer(bytes: [u8], start: Int) -> Int {
  bytes.skip(if bytes.get(start) is some('+' | '-') { start + 1 } else { start }, digits)
}

pub fn Numbers.pair(edit self) -> Vec? { Vec(try @number(), try @number()) }

// This is none if there's anything but numbers, such as a unit.
pub fn all_in(text: Str) -> List<F64>? {
  var numbers = Numbers(text), found = List<F64>()
  while numbers.peek() is not none { found.push(try numbers.number()) }

  found
}

// The number in a length, whatever its unit.
pub fn leading(length: Str) -> F64? {
  var numbers = Numbers(length)
  numbers.number()
}

pub fn is_zero(length: Str) -> Bool { leading(length) == 0.0 }

pub fn pixels(length: Str) -> F64? { (length.strip_suffix("px") else length).to_float() }

// A length that a tag lacks is zero.
pub fn length_of(tag: Tag, name: Str) -> F64? { pixels((tag.get(name) else "0").trim()) }

expect (all_in("1.5.5-2, +3e1 4") else []) == [1.5, 0.5, -2.0, 30.0, 4.0]
expect all_in("1 4em") is none
