test "a level is the percent of capacity, rounded up" {
  expect [0, 1, 500, 501, 1000, 1001, 9000].map(sessions => Int(level(sessions, 1000)))
    == [0, 1, 50, 51, 100, 101, 101]
}

test "the scale runs from night blue to yellow, and an overload is white" {
  expect [0, 60, 100, 101].map(heat => color(heat)) == [0x141a38, 0xdb4a4c, 0xfce45c, 0xffffff]
}

test "each level's color is brighter than the one before" {
  heat = each(1..=overloaded)
  expect luminance(color(heat)) > luminance(color(heat - 1))
}
