// Names match across case and width, and never if they visibly differ in anything else.
import ../numbers/measurement { read_amount }
import ../rules/carry_over { dropped_plants }
import ../rules/trial { Trial }
import ./intake { assemble }
import ./problem { Problem }
import ./sheet { read_sheet }

// Each list has ways to write one thing, and no two lists have the same thing.
const look_alikes: List<List<Text>> = [
  ["1", "１"],
  ["①"],
  ["¹"],
  ["₁"],
  ["⑴"],
  ["(1)", "（１）"],
  ["⒈"],
  ["1.", "１．"],
  ["𝟏"],
  ["12", "１2"],
  ["⑫"],
  ["1²"],
  ["½"],
  ["1\u{2044}2"],
  ["ii", "II", "Ｉｉ"],
  ["Ⅱ", "ⅱ"],
  ["a", "A", "ａ", "Ａ"],
  ["ⓐ", "Ⓐ"],
  ["ª"],
  ["ß", "SS", "ss"],
  ["TM"],
  ["™"],
  ["e"],
  ["\u{e9}", "e\u{301}", "Ｅ\u{301}", "\u{c9}"],
  ["\u{e8}"],
  ["ベ", "ﾍﾞ", "ヘ\u{3099}", "ヘﾞ"],
  ["ヘ", "ﾍ"],
  ["ペ", "ﾍﾟ"],
  ["べ"],
  ["㋬"],
  ["ッ", "ｯ"],
  ["ツ", "ﾂ"],
  ["キロ", "ｷﾛ"],
  ["㌔"],
  ["令和"],
  ["㋿"],
  ["上"],
  ["㊤"],
  ["\u{798f}"],
  ["\u{fa1b}"],
  ["\u{fa19}"],
  ["\u{3131}\u{314f}", "\u{ffa1}\u{ffc2}"],
  ["가"],
  ["\u{af}", "\u{ffe3}"],
  ["\u{203e}"],
  [" ", "\u{3000}", "\u{a0}"],
  [""],
]

fn trial_of(rows: Str) -> Trial {
  assemble([read_sheet("name,mother,father,bench\n{rows}")], "Std").trial
}

// How many things the two names are taken for, in each place where names are compared.
fn counts(a: Str, b: Str) -> List<Int> {
  [
    trial_of("{a},,,1\n{b},,,1").seedlings.size,
    trial_of("S1,,,{a}\nS2,,,{b}").benches.size,
    trial_of("S1,{a},{b},1").pedigree.ancestors.size,
    1 + dropped_plants(trial_of("{a},,,1"), trial_of("{b},,,1")).size,
  ]
}

test "two names are one plant, bench or parent just if they differ in case or width alone" {
  var misread = List<(Text, Text)>()
  for i, spellings in look_alikes {
    for j, others in look_alikes {
      for a in spellings {
        for b in others {
          things = if i == j { 1 } else { 2 }
          if counts("P{a}x", " p{b}X\u{3000}").any(count => count != things) {
            misread.push((a, b))
          }
        }
      }
    }
  }

  expect misread == []
}

fn characters_in(property: Str) -> List<Char> {
  ranges = unicode.property_ranges(property) else panic("Unicode has {property}")
  var found = List<Char>()
  for range in ranges.chunks(2) {
    for code in range[0]..=range[1] { found.push(Char.of(u32(code)) else continue) }
  }

  found
}

// What Unicode's own data calls a wide or a narrow form, or a space of any width.
fn is_wide_or_narrow(c: Char) -> Bool {
  c is '\u{ff01}'..='\u{ffee}' or unicode.category(c) == :space_separator
}

fn without_case(text: Str) -> Text { unicode.nfd(unicode.fold_full(unicode.nfd(text))) }

test "no character in Unicode is taken for a plainer one, unless it's that at another width" {
  misread = characters_in("Assigned").filter(c => {
    (name, plainer) = ("P{c}x", unicode.nfkd("P{c}x"))
    if name == plainer or is_wide_or_narrow(c) { return false }
    is_same = without_case(name) == without_case(plainer) and unicode.script(c) != :han
    (name_key(name) == name_key(plainer)) != is_same
  })

  expect misread == []
}

test "each wide or narrow form matches the character that it's a form of" {
  // Unicode has the half-width Hangul letters in the order of the usual ones, but with gaps.
  var next_hangul: u32 = 0x3131
  for c in characters_in("Assigned").filter(c => c is '\u{ff01}'..='\u{ffee}') {
    is_hangul = c is '\u{ffa1}'..='\u{ffdc}'
    usual = match c {
      _ if is_hangul => "{Char(next_hangul)}"
      '\u{ffa0}' => "\u{3164}"
      '\u{ffe3}' => "\u{af}"
      else => unicode.nfkc("{c}")
    }

    expect name_key("P{c}x") == name_key("P{usual}x")
    if is_hangul { next_hangul += 1 }
  }
}

test "of all the numerals in Unicode, only plain and full-width digits make a measurement" {
  digits = characters_in("N").filter(c => {
    (read_amount("5{c}", :yield) catch Problem(_) { none }) is not none
  })

  expect digits == "0123456789０１２３４５６７８９".chars.list()
}

test "a circled or raised 0 is a parent's name, and not an unknown parent" {
  zero: Text = each("⓪", "⁰")
  expect trial_of("S1,{zero},0,1").pedigree.ancestors.map(ancestor => ancestor.name) == [zero]
}
