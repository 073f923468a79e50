// Reads the least lead that the breeder will accept, as it's typed. The three readers in this
// folder accept different things on purpose, as readers.tests shows.
import ../rules/measures { Quality }
import ./digits { in_plain_digits }

// The answer counts in the quality's last decimal, as a lead does. Anything finer is refused, since
// rounding it would change which seedlings are culled.
pub fn read_least(typed: Str, quality: Quality) -> Int? {
  text = in_plain_digits(typed)
  (sign, number) = split_sign(text)
  (whole, after_point) = number.cut('.')
  fraction = after_point else ""
  if whole.is_empty() and fraction.is_empty() { return none }

  places = min(fraction.size, quality.decimals)
  if fraction.bytes[places..].any(digit => digit != '0') { return none }
  digits = concat(["0", whole, fraction.bytes[..places], "0".repeat(quality.decimals - places)])
  sign * (try digits.parse_digits(10))
}

// A card writes its minus as −, and a Japanese keyboard may give either sign at full width.
const signs: List<(Text, Int)> = [("+", 1), ("＋", 1), ("-", -1), ("－", -1), ("−", -1)]

fn split_sign(text: Str) -> (Int, Str) {
  for (mark, sign) in signs {
    if text.strip_prefix(mark) is some(number) { return (sign, number) }
  }

  (1, text)
}
