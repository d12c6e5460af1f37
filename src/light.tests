import ./samples { area, bed, december_21, fence, house, june_21, open_yard, tree }

fn total(garden: Plan, day: Day, x: grid.Coordinate, y: grid.Coordinate) -> Int {
  Daylight.of(garden, day).total(Cell { x, y })
}

test "an open yard gets all of the daylight" {
  expect total(open_yard(), june_21, 5, 5) == 149
  expect total(open_yard(), december_21, 5, 5) == 91
}

test "in December, a house shades its north side all day, and its south side not at all" {
  garden = Plan { ..open_yard(), obstacles: [house(area(0, 8, 24, 4), 20)] }
  expect total(garden, december_21, 12, 7) == 0
  expect total(garden, december_21, 12, 12) == 91
  expect total(garden, june_21, 12, 9) == 0
}

test "a long wall to the east takes away the morning" {
  garden = Plan { ..open_yard(), obstacles: [fence(area(10, -500, 1, 1000), 100)] }
  expect total(garden, june_21, 9, 5) == 75
}

test "a shadow that lies inside another costs nothing more" {
  tall = house(area(8, 8, 6, 6), 20)
  alone = Plan { ..open_yard(), obstacles: [tall] }
  crowded = Plan { ..open_yard(), obstacles: [tall, tall, house(area(9, 9, 3, 3), 10)] }
  expect 0 < total(alone, june_21, 6, 8) < 149
  expect total(crowded, june_21, 6, 8) == total(alone, june_21, 6, 8)
}

test "a tree's crown casts shade only in its leafy months, and its trunk all year" {
  leafy = Plan { ..open_yard(), obstacles: [tree(area(5, 5, 11, 11), 30)] }
  trunk = Plan { ..open_yard(), obstacles: [house(area(10, 10, 1, 1), 30)] }
  last_leafy_day = Day { month: :sep, part: :end }
  first_bare_day = Day { month: :oct, part: :start }
  expect total(leafy, last_leafy_day, 10, 2) < total(trunk, last_leafy_day, 10, 2) - 30
  expect total(leafy, first_bare_day, 10, 2) == total(trunk, first_bare_day, 10, 2)
  expect total(leafy, first_bare_day, 10, 2) < total(open_yard(), first_bare_day, 10, 2)
}

test "a trellis shades the side of it that's away from the sun, while the beans are up" {
  garden = Plan { ..open_yard(), beds: [bed("Beans", area(4, 8, 12, 3), trellis: :bottom)] }
  september = Day { month: :sep, part: :end }
  expect total(garden, september, 10, 10) < 10
  expect total(garden, september, 10, 11) == total(open_yard(), september, 10, 11)
  expect total(garden, december_21, 10, 10) == 91
}

test "a trellis shades the same part of its bed on any side, if north turns with it" {
  // The trellis is always to the east, and the cells are the nearest to it and the farthest.
  (side, north, near, far): (plan.Side, sun.Bearing, Cell, Cell) = each(
    (:right, 0, Cell { x: 12, y: 10 }, Cell { x: 8, y: 10 }),
    (:bottom, 90, Cell { x: 10, y: 12 }, Cell { x: 10, y: 8 }),
    (:left, 180, Cell { x: 8, y: 10 }, Cell { x: 12, y: 10 }),
    (:top, 270, Cell { x: 10, y: 8 }, Cell { x: 10, y: 12 }),
  )

  site = sun.Site { latitude: 4000, north }
  garden = Plan { ..open_yard(), site, beds: [bed("Beans", area(8, 8, 5, 5), trellis: side)] }
  expect total(garden, june_21, near.x, near.y) == 76
  expect total(garden, june_21, far.x, far.y) == 98
}

test "making one thing taller adds no sun anywhere" (seed: u64, day: Day, which: u8, extra: u8) {
  before = samples.random_yard(seed)
  var after = copy before
  after.obstacles[which % after.obstacles.size].height += 10 * Int(extra)
  (lower, higher) = (Daylight.of(before, day), Daylight.of(after, day))
  for y in 0..8 {
    for x in 0..10 {
      expect higher.total(Cell { x, y }) <= lower.total(Cell { x, y })
    }
  }
}

// Marks each step that any solid shades, and counts the steps that are left.
fn plain_total(garden: Plan, day: Day, cell: Cell) -> Int {
  var lit = Set.of(garden.site.rays(day).map(ray => ray.step))
  for solid in garden.solids(day.month) {
    for ray in garden.site.rays(day) {
      if solid.shadow(ray).covers(cell) { _ = lit.swap_remove(ray.step) }
    }
  }

  lit.size
}

test "a map shows each cell's worst day" (seed: u64, first: Day, second: Day) {
  garden = samples.random_yard(seed)
  map = SunMap.of(garden, [first, second], area(2, 1, 4, 3))
  for y in 1..4 {
    for x in 2..6 {
      cell = Cell { x, y }
      expect map.at(cell)
        == min(plain_total(garden, first, cell), plain_total(garden, second, cell))
    }
  }

  expect map.at(Cell { x: 6, y: 1 }) is none
}
