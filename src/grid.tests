import ./samples { area }

test "an area can be drawn from any corner" {
  expect Area.between(Cell { x: 5, y: 1 }, Cell { x: 2, y: 3 }) == area(2, 1, 4, 3)
}

test "areas that are side by side don't overlap" {
  expect area(0, 0, 4, 4).meets(area(3, 3, 4, 4))
  expect not area(0, 0, 4, 4).meets(area(4, 0, 4, 4))
  expect area(0, 0, 4, 4).meets(area(5, 0, 4, 4), gap: 2)
  expect not area(0, 0, 4, 4).meets(area(6, 0, 4, 4), gap: 2)
}

test "nothing passes the end of the map" {
  expect area(reach - 1, 0, 2, 2).moved(1, 0) is none
  expect Cell { x: 0, y: -reach }.moved(0, -1) is none
}
