import ./samples { area, open_yard }

test "the fence round the yard follows its edges" {
  var garden = open_yard()
  YardField.fence.set(edit garden, "6")
  YardField.width.set(edit garden, "30")
  expect garden.obstacles.map(fence => fence.area)
    == [area(-1, -1, 32, 1), area(30, -1, 1, 20), area(-1, 18, 32, 1), area(-1, -1, 1, 20)]
  expect YardField.fence.value(garden) == "6 ft"
}

test "a new height replaces the fence round the yard, and leaves other fences alone" {
  var garden = Plan { ..open_yard(), obstacles: [samples.fence(area(3, 3, 5, 1), 4)] }
  YardField.fence.set(edit garden, "6")
  garden.obstacles[1].height = 800
  expect YardField.fence.value(garden) == "varies"

  YardField.fence.set(edit garden, "3")
  expect garden.obstacles.map(fence => fence.height) == [400, 300, 300, 300, 300]
  YardField.fence.set(edit garden, "0")
  expect garden.obstacles.size == 1 and YardField.fence.value(garden) == "none"
}
