import ./samples { december_21, june_21 }

const noon = 120

fn ray_at(latitude: Latitude, north: Bearing, day: Day, step: Step) -> Ray {
  Site { latitude, north }.ray(day, step) else panic("the sun is down")
}

fn daylight(latitude: Latitude, day: Day) -> Int { Site { latitude, north: 0 }.rays(day).size }

test "the noon sun stands at 90° less the latitude, give or take the earth's tilt" {
  expect ray_at(4000, 0, june_21, noon).elevation().is_near(73.44, 0.05)
  expect ray_at(4000, 0, december_21, noon).elevation().is_near(26.56, 0.05)
  expect ray_at(-3400, 0, june_21, noon).elevation().is_near(32.56, 0.05)
}

test "the noon sun is to the south in New York, and to the north in Sydney" {
  new_york = ray_at(4071, 0, june_21, noon)
  expect new_york.right == 0 and new_york.down > 0
  sydney = ray_at(-3387, 0, december_21, noon)
  expect sydney.right == 0 and sydney.down < 0
}

test "the sun rises in the east and sets in the west, on both sides of the equator" {
  latitude = each(4000, 0, -3400)
  expect ray_at(latitude, 0, june_21, 80).right > 0
  expect ray_at(latitude, 0, june_21, 160).right < 0
}

test "with north to the right, noon is on the left and morning at the bottom" {
  at_noon = ray_at(4000, 90, june_21, noon)
  expect at_noon.right < 0 and at_noon.down == 0
  expect ray_at(4000, 90, june_21, 80).down > 0
}

test "a day is as long as the sunrise equation says" {
  // From cos(h) = -tan(latitude) tan(23.44°), it's 14.85 h and 9.15 h. Steps are counted on both
  // sides of noon, so the count is the nearest odd number.
  expect daylight(4000, june_21) == 149
  expect daylight(4000, december_21) == 91

  // This day is 16.41 h. At 3:48 and 20:12 the sun is up by only 0.02°, which counts as down.
  expect daylight(5150, june_21) == 163
}

test "the poles have midnight sun and polar night" {
  expect daylight(each(7000, 9000), june_21) == steps_per_day
  expect daylight(each(-7000, -9000), june_21) == 0
}

test "a direction is named by the nearest point of the compass" {
  north = each(0..360)
  for i, point in [
    "north", "northeast", "east", "southeast", "south", "southwest", "west", "northwest",
  ] {
    for off in [-22, 0, 22] {
      expect Site { latitude: 0, north }.compass_point((north + 45 * i + off).floor_mod(360))
        == point
    }
  }
}

expect clock_time(96) == "9:36"
expect hours(63) == "6.3 h"
