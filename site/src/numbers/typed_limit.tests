type Units = Int where 0 <= it <= 10_002
type Digit = Int where 0 <= it <= 9

test "a limit is its first four decimals, whatever follows and wherever the point is put" (
  units: Units,
  further: List<Digit>,
) {
  digits = units.zero_pad(5) + further.map(digit => "{digit}").join("")
  expected = if 1 <= units <= 10_000 { some(units) } else { none }
  expect read_limit("{digits[..1]}.{digits[1..]}")?.units == expected
  for point in 0..=min(digits.size, 30) {
    expect read_limit("{digits[..point]}.{digits[point..]}e{1 - point}")?.units == expected
  }
}

test "every allowed limit reads back as it's shown, and no run of nines rounds it up" {
  for units in 1..=10_000 {
    shown = Kinship.units(units).text()
    expect read_limit(shown)?.units == units and read_limit(shown + "9".repeat(25))?.units == units
  }
}

test "a limit may be written in any of the usual ways" {
  typed =
    each(" .03125 ", "+0.03125", "０．０３１２５", "0,03125", "٠٫٠٣١٢٥", "3.125E-2", "3125e-5")
  expect read_limit(typed) == 0.0312
}

test "anything else is refused" {
  expect read_limit(each("", ".", "0", "0.00009", "1.0001", "-0.1", "1/32", "6%", "nan")) is none
  expect read_limit(each("0.03125x", "0.0312.5", "0.1 25", "0.1²", "1e", "1e-9999999999999"))
    is none
}

test "no text makes it panic" (typed: Text) { _ = read_limit(typed) }
