import ../rules/measures { Reading }
import ./helpers { problem_in, spellings }
import ./sheet { MeasuredRow, read_sheet }

test "a parent written as 0 is unknown at either width" {
  expect read_sheet("name,mother,father\nS1,0,０").parentage
    == [ParentRow { name: "S1", mother: :unknown, father: :unknown }]
}

// The word is a plant's name and bench as well, where it means nothing special.
fn parents_read(word: Str, mother: Str, father: Str) -> (Text?, Text?) {
  sheet = read_sheet("name,mother,father,bench\n{word},Old1,Old2,{word}\nS1,{mother},{father}")
  expect sheet.parentage[0]
    == ParentRow { name: word, mother: :named("Old1"), father: :named("Old2") }
  expect sheet.measurements == [MeasuredRow { name: word, bench: word, reading: Reading {} }]
  expect problem_in("name,bench,yield\nS1,A,{word}") == "Line 2: Yield “{word}” isn't a number."
  (sheet.parentage[1].mother.name(), sheet.parentage[1].father.name())
}

test "each word for selfing makes the father the mother, and is refused for a mother" {
  for word in spellings(each("self", "selfed", "自殖")) {
    expect parents_read(word, "Aka", word) == (some("Aka"), some("Aka"))
    expect parents_read(word, "'26-1", word) == (some("26-1"), some("26-1"))
    for unknown in ["", "0", "-", "OP"] { expect parents_read(word, unknown, word) == (none, none) }
    for father in ["Aka", "", word] {
      expect problem_in("name,mother,father\nS1,Aka,Beni\nS2,{word},{father}")
        .starts_with("Line 3: A mother can't be “{word}”.")
    }
  }
}

test "each word for open pollination makes either parent unknown" {
  for word in spellings(each("op", "o.p.", "open", "open pollinated", "none", "なし", "自然交雑")) {
    expect parents_read(word, "Aka", word) == (some("Aka"), none)
    expect parents_read(word, word, "Aka") == (none, some("Aka"))
  }
}

test "any other word is a parent's name, however like those it is" {
  word: Text =
    each("OP-3", "O.P", "Opal", "open-pollinated", "Self 2", "selfing", "'self'", "自殖1号")
  expect parents_read(word, word, word) == (some(word), some(word))
}
