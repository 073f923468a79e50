// Reads the kinship limit as the breeder types it. The three readers in this folder accept
// different things on purpose, as readers.tests shows.
import ../rules/crosses { Limit }
import ../rules/kinship { Kinship }
import ./digits { in_plain_digits }

// Digits past the fourth decimal are dropped from the text itself, since a float could round up.
pub fn read_limit(typed: Str) -> Limit? {
  text = in_plain_digits(typed)
  (number, power) = text.cut('e')
  exponent = try (power else "0").to_int()
  point = number.find('.') else number.size
  var cut = List<u8>()
  for i, byte in text.bytes {
    place = if i < point { i + 1 - point } else { i - point }
    is_dropped = i < number.size and byte.is_digit() and place - Kinship.places > exponent
    cut.push(if is_dropped { '0' } else { byte })
  }

  Limit.of(try Kinship.read(try cut.utf8()))
}
