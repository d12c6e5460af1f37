import ./samples { area, bed, open_yard, tree }

test "the fence round the yard follows its edges" {
  var garden = open_yard()
  YardField.fence.set(edit garden, "6")
  YardField.width.set(edit garden, "30")
  expect garden.obstacles.map(fence => fence.area)
    == [area(-1, -1, 32, 1), area(30, -1, 1, 20), area(-1, 18, 32, 1), area(-1, -1, 1, 20)]
  expect YardField.fence.value(garden) == "6 ft"
}

test "a new height goes to the whole fence round the yard, and leaves other fences alone" {
  var garden = Plan { ..open_yard(), obstacles: [samples.fence(area(3, 3, 5, 1), 4)] }
  YardField.fence.set(edit garden, "6")
  garden.obstacles[1].height = 800
  expect YardField.fence.value(garden) == "varies"

  YardField.fence.set(edit garden, "3")
  expect garden.obstacles.map(fence => fence.height) == [400, 300, 300, 300, 300]
  YardField.fence.set(edit garden, "0")
  expect garden.obstacles.size == 1 and YardField.fence.value(garden) == "none"
}

fn values(subject: Subject, garden: Plan) -> List<Text> {
  subject.fields(garden).map(field => field.value(garden))
}

test "a tree's crown spreads around its trunk" {
  var oak = tree(area(4, 4, 5, 5), 20)
  ObstacleField.spread.set(edit oak, :feet, each("1", "8", "13"))
  expect oak.ground() == area(6, 6, 1, 1)
}

test "a tree is never lower than its branches" {
  var garden = Plan { ..open_yard(), obstacles: [tree(area(4, 4, 5, 5), 20)] }
  expect Field.obstacle(0, :clearance).set(edit garden, "21") fails Refusal {
    message: "The tree is only 20 ft tall.",
  }

  Field.obstacle(0, :height).set(edit garden, "30")
  expect values(:thing(:obstacle(0)), garden) == ["Oak", "5 ft", "30 ft", "6 ft", "Apr-Sep"]
  Field.obstacle(0, :height).set(edit garden, "4")
  expect values(:thing(:obstacle(0)), garden) == ["Oak", "5 ft", "4 ft", "0 ft", "Apr-Sep"]
}

test "a trellis brings two more fields, and keeps them when it changes sides" {
  var garden = Plan { ..open_yard(), beds: [bed("Beans", area(0, 0, 8, 4))] }
  expect values(:thing(:bed(0)), garden)
    == ["Beans", "8 ft", "4 ft", "Apr-Sep", "6.0 h", "none", "no"]
  Field.bed(0, :trellis).set(edit garden, "top")
  Field.bed(0, :trellis_height).set(edit garden, "5.5")
  Field.bed(0, :trellis).set(edit garden, "left")
  expect values(:thing(:bed(0)), garden)[5..] == ["left", "5.5 ft", "Apr-Sep", "no"]
}

test "a value can be typed back as it's shown, and text that's refused changes nothing" (
  seed: u64,
  junk: Text,
) {
  garden = samples.random_yard(seed)
  for subject in [Subject.thing(:obstacle(0)), Subject.thing(:bed(0)), Subject.yard] {
    for field in subject.fields(garden) {
      var retyped = copy garden, spoiled = copy garden
      if field is :yard(:fence) and field.value(garden) == "varies" {
        expect field.set(edit retyped, "varies") fails Refusal { .. }
      } else {
        field.set(edit retyped, field.value(garden))
      }

      expect field.value(retyped) == field.value(garden)
      field.set(edit spoiled, junk) catch _ { expect spoiled == garden }
    }
  }
}

fn furnished_yard() -> Plan {
  var garden = Plan {
    ..open_yard(),
    obstacles: [samples.house(area(0, 0, 6, 4), 12), tree(area(10, 10, 5, 5), 20)],
    beds: [bed("Kale", area(0, 8, 2, 2)), bed("Beans", area(16, 0, 8, 4), trellis: :left)],
  }

  // With months of its own, the trellis doesn't follow the season.
  Field.bed(1, :trellis_leaves).set(edit garden, "Jun-Aug")
  boundary.rebuild(edit garden, 400)
  garden
}

// What every form in the plan shows, by field.
fn all_values(garden: Plan) -> List<(Field, Text)> {
  subjects = [
    Subject.yard,
    :thing(:obstacle(0)),
    :thing(:obstacle(1)),
    :thing(:bed(0)),
    :thing(:bed(1)),
  ]
  subjects.flat_map(subject => subject.fields(garden).map(field => (field, field.value(garden))))
}

test "typing in a field changes that value, and no other" {
  (field, text): (Field, Str) = each(
    (:yard(:latitude), "12.5° S"),
    (:yard(:north), "33°"),
    (:yard(:width), "31 ft"),
    (:yard(:depth), "31 ft"),
    (:yard(:fence), "9 ft"),
    (:obstacle(0, :width), "9 ft"),
    (:obstacle(0, :depth), "9 ft"),
    (:obstacle(0, :height), "9 ft"),
    (:obstacle(1, :name), "Elm"),
    (:obstacle(1, :spread), "9 ft"),
    (:obstacle(1, :height), "9 ft"),
    (:obstacle(1, :clearance), "9 ft"),
    (:obstacle(1, :leaves), "May-Oct"),
    (:bed(1, :name), "Peas"),
    (:bed(1, :width), "3 ft"),
    (:bed(1, :depth), "3 ft"),
    (:bed(1, :season), "May-Oct"),
    (:bed(1, :target), "7.5 h"),
    (:bed(1, :trellis), "bottom"),
    (:bed(1, :trellis_height), "9 ft"),
    (:bed(1, :trellis_leaves), "May-Oct"),
    (:bed(1, :built), "yes"),
  )

  var garden = furnished_yard()
  field.set(edit garden, text)
  expect all_values(garden) == all_values(furnished_yard())
    .map(((other, value)) => (other, if other == field { Text(text) } else { value }))
}

test "a side that's missing is built again, and a height between two sides' is refused" {
  var garden = open_yard()
  YardField.fence.set(edit garden, "4")
  _ = garden.obstacles.remove(0)
  garden.obstacles[0].height = 800
  expect YardField.fence.set(edit garden, "6") fails Refusal {
    message: "That lowers the 8 ft side. Edit each side with e.",
  }

  YardField.fence.set(edit garden, each("4", "8"))
  expect garden.obstacles.size == 4 and YardField.fence.value(garden) != "varies"
}

test "a trellis that's in leaf all year follows a whole year's season, whenever that starts" {
  var garden = Plan { ..open_yard(), beds: [bed("Beans", area(0, 0, 8, 4), trellis: :top)] }
  Field.bed(0, :trellis_leaves).set(edit garden, "all")
  Field.bed(0, :season).set(edit garden, "Apr-Mar")
  expect Field.bed(0, :trellis_leaves).value(garden) == "Jan-Dec"
  Field.bed(0, :season).set(edit garden, "May-Sep")
  expect Field.bed(0, :trellis_leaves).value(garden) == "May-Sep"
}
