import ./sun
import ./calendar { Months }
import ./samples { area, bed, fence, house, open_yard, tree }

fn status(garden: Plan) -> Text { judge(garden, 0).status.title() }

test "a bed in the open is judged by the shortest day of its season" {
  verdict = judge(Plan { ..open_yard(), beds: [bed("Kale", area(4, 4, 8, 4))] }, 0)
  expect verdict.status is :sunny
  expect verdict.dimmest.day.title() == "Sep 30" and verdict.dimmest.steps == 117
}

test "meeting the target exactly is enough, and one step short isn't" {
  kale = bed("Kale", area(4, 4, 8, 4))
  expect status(Plan { ..open_yard(), beds: [Bed { ..kale, target: 117 }] }) == "sunny"
  expect status(Plan { ..open_yard(), beds: [Bed { ..kale, target: 118 }] }) == "too shady"
}

test "one dim edge in one month is enough to fail a bed" {
  kale = bed("Kale", area(8, 10, 8, 4))

  // At noon on September 30, its shadow is 5.5 ft long, and just reaches the bed's last row.
  garden = Plan { ..open_yard(), obstacles: [fence(area(-50, 19, 124, 1), 6)], beds: [kale] }
  verdict = judge(garden, 0)
  expect verdict.status is :too_shady
  expect verdict.dimmest.cell.y == 13 and verdict.dimmest.day.title() == "Sep 30"

  expect status(Plan { ..garden, beds: [Bed { ..kale, area: area(8, 10, 8, 3) }] }) == "sunny"
  expect status(Plan {
    ..garden,
    beds: [Bed { ..kale, season: Months { first: :apr, last: :aug } }],
  }) == "sunny"
}

test "a bed's own trellis counts, and so does its neighbor's" {
  place = area(8, 8, 8, 4)
  expect status(Plan { ..open_yard(), beds: [bed("Beans", place, trellis: :top)] }) == "sunny"
  expect status(Plan { ..open_yard(), beds: [bed("Beans", place, trellis: :bottom)] })
    == "too shady"

  beans = bed("Beans", area(8, 13, 8, 2), trellis: :top)
  expect status(Plan { ..open_yard(), beds: [bed("Kale", place), beans] }) == "too shady"
}

test "a season that includes the polar night is never sunny" {
  winter = Bed {
    ..bed("Kale", area(4, 4, 2, 2)),
    season: Months { first: :nov, last: :feb },
    target: 1,
  }

  garden = Plan { ..open_yard(), site: sun.Site { latitude: 7000, north: 0 }, beds: [winter] }
  expect status(garden) == "too shady"
}

test "a bed that can't be built isn't called sunny" {
  kale = bed("Kale", area(4, 4, 8, 4))
  expect status(Plan { ..open_yard(), width: 11, beds: [kale] }) == "outside the yard"
  expect status(Plan { ..open_yard(), beds: [kale, bed("Peas", area(11, 7, 2, 2))] })
    == "overlaps Peas"
  expect status(Plan { ..open_yard(), obstacles: [house(area(0, 0, 5, 5), 1)], beds: [kale] })
    == "overlaps House"
}

test "a bed can be under a tree's crown, but not on its trunk" {
  garden = Plan { ..open_yard(), obstacles: [tree(area(0, 0, 11, 11), 20)] }
  expect judge(Plan { ..garden, beds: [bed("Kale", area(6, 6, 2, 2))] }, 0).status
    is not :misplaced(_)
  expect status(Plan { ..garden, beds: [bed("Kale", area(5, 5, 2, 2))] }) == "overlaps Oak"
}
