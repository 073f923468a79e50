const tasted_twice = [
  Reading { sweetness: 100, yield: 0 },
  Reading {},
  Reading { sweetness: 113, yield: 500 },
]

test "an average leaves out a gap, but counts a real zero" {
  expect average(tasted_twice, :sweetness) == 107
  expect average(tasted_twice, :yield) == 250
  expect average(tasted_twice, :firmness) is none
  expect average([], :yield) is none
}

test "a lead needs both the plant and the standard" {
  standard = [Reading { sweetness: 110, firmness: 200 }]
  expect lead(tasted_twice, standard, :sweetness) == -3
  expect lead(tasted_twice, standard, :firmness) is none
  expect lead(tasted_twice, standard, :yield) is none
}

test "each quality is written with its own decimals" {
  expect Quality.sweetness.number(112) == "11.2"
  expect Quality.firmness.number(-5) == "-0.05"
  expect Quality.yield.number(640) == "640"
}
