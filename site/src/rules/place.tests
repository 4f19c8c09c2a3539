test "any survey's number is read back, however it's written" (number: Number) {
  for typed in ["{number}", " {number} ", "00{number}", number.with_commas()] {
    expect read_number(typed) == number
  }
}

expect read_number("1") == 1 and read_number("1000000000") == 1_000_000_000

test "anything but a whole number in range is refused" {
  typed = each("0", "-3", "1000000001", "2.5", "seven", "", " ", "2,5", "7,", "1e3", "1 2", "0x7")
  expect read_number(typed) is none
}

expect read_number("18446744073709551623") is none  // This would wrap round to 7.

test "a link to any survey names it" (place: Place) {
  expect read_link(place.reach.name, "{place.number}") == :survey(place)
}

test "a link with a bad or missing part is broken, unless both are missing" {
  expect read_link(none, none) == :bare
  expect read_link("gorge", "0") == :broken and read_link("sea", "1") == :broken
  expect read_link("gorge", none) == :broken and read_link(none, "12") == :broken
  expect read_link("", "") == :broken
}
