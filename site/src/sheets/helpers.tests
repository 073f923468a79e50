// What the tests of reading a sheet share.
import ./sheet { read_sheet }

pub fn problem_in(text: Str) -> Text {
  _ = read_sheet(text) catch e { return e.message }
  "none"
}

// A word as it's written, in capitals, and in capitals at full width.
pub fn spellings(word: Str) -> List<Text> {
  capitals = word.upper_ascii()
  var wide = ""
  for c in capitals.chars {
    wide.push_char(match c {
      ' ' => '\u{3000}'
      '!'..='~' => Char(u32(c) + 0xfee0)
      else => c
    })
  }

  [word, capitals, wide]
}
