test "a least counts in its quality's last decimal" {
  expect Quality.all.map(quality => read_least("2", quality)) == [20, 200, 2]
  expect Quality.all.map(quality => read_least("-0.5", quality)) == [-5, -50, none]
  expect Quality.all.map(quality => read_least("+0.25", quality)) == [none, 25, none]
}

test "any figure reads back as it's written, and is refused with a finer digit" (lead: i32) {
  quality = each(Quality.all)
  written = quality.number(lead)
  expect read_least(written, quality) == Int(lead)

  pointed = if quality == :yield { written + "." } else { written }
  expect read_least(pointed + "00", quality) == Int(lead)
  for finer in ["1", "5", "0".repeat(25) + "1"] {
    expect read_least(pointed + finer, quality) is none
  }
}

test "a least may be written in any of the usual ways" {
  expect read_least(each("-0,5", " -.5 ", "-00.50", "−0.5", "－０．５"), :sweetness) == -5
  expect read_least(each("1", "+1", "1.", "1,000", "＋１"), :yield) == 1
  expect read_least(each("0", "-0", "+0.0", ",0"), each(Quality.all)) == 0
}

test "anything else is refused" {
  quality = each(Quality.all)
  for typed in ["", " ", "abc", "-", "+", ".", "-,", "--1", "+-1", "1-", "- 1", "1 0", "0.-1"] {
    expect read_least(typed, quality) is none
  }

  for typed in ["1e1", "1.0.0", "1,000.0", "1/2", "1²", "1.é", "1 g", "nan", "9".repeat(19)] {
    expect read_least(typed, quality) is none
  }
}

test "no text makes it panic" (typed: Text, quality: Quality) { _ = read_least(typed, quality) }
