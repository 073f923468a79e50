// What the two readers of a typed setting share. A measurement isn't read through this, since it
// mustn't take a comma for a decimal point.
import unicode

// A keyboard may give full-width digits, or those and the decimal mark of another language.
pub fn in_plain_digits(typed: Str) -> Text {
  var text = ""
  for c in unicode.trim(typed).chars {
    text += match c {
      '．' | ',' | '，' | '٫' => "."
      'E' => "e"
      else => if unicode.digit_value(c) is some(digit) { "{digit}" } else { "{c}" }
    }
  }

  text
}
