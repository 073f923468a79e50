test "a gap is missing, and only a written zero is zero" {
  expect read_amount(each("", " ", "NA", "n/a", "-", "?", "欠測"), :yield) is none
  expect read_amount("0", :yield) == 0
}

test "an impossible amount is refused" {
  expect read_amount(
    each("0", "-9", "101", "inf", "1e99", "sweet", "11,2"),
    :sweetness,
  ) fails Problem { .. }
  expect read_amount("-0.2", :yield) fails Problem { .. }
}

test "an amount reads back as it's shown" (amount: Amount, quality: Quality) {
  if quality.least <= amount <= quality.most {
    expect read_amount(quality.number(amount), quality) == amount
  }
}
