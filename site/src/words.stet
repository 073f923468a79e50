// Small pieces of English that several screens use.

// As in "A, B and C". Names beyond the first `most` are only counted.
pub fn listed(names: [Text], most: Int = Int.max_value()) -> Text {
  if names.size > most {
    return "{names[..most].join(", ")} and {names.size - most} more"
  }

  if names.size < 2 { return names.join("") }
  "{names[..names.size - 1].join(", ")} and {names[names.size - 1]}"
}

expect listed(["A"]) == "A" and listed(["A", "B", "C"]) == "A, B and C"
expect listed(["A", "B", "C", "D"], most: 2) == "A, B and 2 more"

pub fn ordinal(number: Int) -> Text {
  suffix = match number % 10 {
    _ if 11 <= number % 100 <= 13 => "th"
    1 => "st"
    2 => "nd"
    3 => "rd"
    else => "th"
  }

  "{number}{suffix}"
}

expect [1, 2, 3, 4, 11, 21, 112].map(ordinal)
  == ["1st", "2nd", "3rd", "4th", "11th", "21st", "112th"]

// A share that's too small to round to 1% still isn't called 0%.
pub fn percent(share: F64) -> Text {
  if 0.0 < share < 0.005 { "<1%" } else { "{(share * 100.0).round().to_fixed(0)}%" }
}

expect [0.0, 0.004, 0.125].map(percent) == ["0%", "<1%", "13%"]
