import ./samples { brook_bed, water }

test "every row carries exactly the flow, even where a boulder narrows it" {
  expect is_river(brook_bed(), 20)
  expect not is_river(brook_bed(), each(19, 21))
  expect not is_river([[water(2, 3)], [water(2, 4)]], 6)
}

test "a step of two is refused, across the stream or along it" {
  expect not is_river([[water(1, 3), water(3, 1)]], 6)
  expect not is_river([[water(3, 1)], [water(1, 3)]], 3)
}

test "depths aren't compared across a boulder or a corner" {
  expect is_river([[water(1, 4), :boulder, water(4, 1)]], 8)
  expect is_river([[water(1, 4), :boulder], [:boulder, water(4, 1)]], 4)
}
