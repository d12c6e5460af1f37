test "lengths are shown in feet or meters" {
  expect Units.feet.length(12) == "12 ft" and Units.meters.length(12) == "3.6 m"
  expect Units.feet.height(650) == "6.5 ft" and Units.meters.height(667) == "2 m"
}

test "a typed length is rounded to the nearest cell" {
  expect Units.feet.parse_length(" 7.6 ft") == 8
  expect Units.meters.parse_length("10") == 33
  expect Units.meters.parse_height("1.8m") == 600
}

test "what isn't a length in these units is refused" {
  text = each("", "tall", "-1", "2 m", "nan", "inf", "1e300")
  expect Units.feet.parse_length(text) is none and Units.feet.parse_height(text) is none
}
