// When two names are the same name, and the looser match for the words that a sheet may use.
import unicode

// Names match across case and width, spaces at the ends, and the ways to encode an accent. NFKC on
// a whole name would go too far, since it also turns ① and ¹ into 1.
pub fn name_key(name: Str) -> Text {
  if name.bytes.all(byte => byte < 0x80) { return unicode.name_key(name) }

  var plain = ""
  for c in name.chars {
    // `unicode.name_key` would turn a kanji's old form into its new one. So it goes by its number,
    // after a code that isn't a character.
    plain += if is_old_kanji(c) { "\u{ffff}{u32(c)};" } else { at_usual_width(c) }
  }

  unicode.name_key(plain)
}

// A title or a gap's mark is read more loosely than a name is, so that … is three dots.
pub fn loose_key(text: Str) -> Text { unicode.name_key(unicode.nfkc(text)) }

fn is_old_kanji(c: Char) -> Bool { c is '\u{f900}'..='\u{faff}' | '\u{2f800}'..='\u{2fa1f}' }

fn at_usual_width(c: Char) -> Text {
  is_width_form = c is '\u{ff01}'..='\u{ffee}' or unicode.category(c) == :space_separator
  match c {
    // NFKC would change more than the width of a macron or a Hangul letter.
    '\u{ffe3}' => "\u{af}"
    '\u{ffa0}'..='\u{ffdc}' => usual_hangul("{c}")
    else => if is_width_form { unicode.nfkc("{c}") } else { "{c}" }
  }
}

fn usual_hangul(narrow: Str) -> Text {
  for code in u32(0x3131)..=0x3164 {
    letter = "{Char(code)}"
    if unicode.nfkc(letter) == unicode.nfkc(narrow) { return letter }
  }

  narrow
}
