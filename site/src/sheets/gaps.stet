// The ways to write that a cell has nothing in it.
import unicode
import ./names { loose_key }

const gap_words = ["na", "n/a", "#n/a", "nan", "unknown", "不明", "欠測"]

// A gap is a word for one, or has nothing but dashes, dots and question marks.
pub fn is_gap(cell: Str) -> Bool {
  key = loose_key(cell)
  gap_words.has(key) or unicode.trim_where(key, c => is_dash(c) or c is '.' | '?').is_empty()
}

// Japanese input also offers a minus, a long vowel and a ruled line as dashes.
fn is_dash(c: Char) -> Bool {
  unicode.category(c) == :dash_punctuation or c is '−' | 'ー' | '─' | '━'
}
