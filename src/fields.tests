import ./samples { area, bed, open_yard, tree }

test "the fence round the yard follows its edges" {
  var garden = open_yard()
  YardField.fence.set(edit garden, "6")
  YardField.width.set(edit garden, "30")
  expect garden.obstacles.map(fence => fence.area)
    == [area(-1, -1, 32, 1), area(30, -1, 1, 20), area(-1, 18, 32, 1), area(-1, -1, 1, 20)]
  expect YardField.fence.value(garden) == "6 ft"
}

test "a new height replaces the fence round the yard, and leaves other fences alone" {
  var garden = Plan { ..open_yard(), obstacles: [samples.fence(area(3, 3, 5, 1), 4)] }
  YardField.fence.set(edit garden, "6")
  garden.obstacles[1].height = 800
  expect YardField.fence.value(garden) == "varies"

  YardField.fence.set(edit garden, "3")
  expect garden.obstacles.map(fence => fence.height) == [400, 300, 300, 300, 300]
  YardField.fence.set(edit garden, "0")
  expect garden.obstacles.size == 1 and YardField.fence.value(garden) == "none"
}

fn values(subject: Subject, garden: Plan) -> List<Text> {
  subject.fields(garden).map(field => field.value(garden))
}

test "a tree's crown spreads around its trunk" {
  var oak = tree(area(4, 4, 5, 5), 20)
  ObstacleField.spread.set(edit oak, :feet, each("1", "8", "13"))
  expect oak.ground() == area(6, 6, 1, 1)
}

test "a tree is never lower than its branches" {
  var garden = Plan { ..open_yard(), obstacles: [tree(area(4, 4, 5, 5), 20)] }
  expect Field.obstacle(0, :clearance).set(edit garden, "21") fails Refusal {
    message: "The tree is only 20 ft tall.",
  }

  Field.obstacle(0, :height).set(edit garden, "30")
  expect values(:thing(:obstacle(0)), garden) == ["Oak", "5 ft", "30 ft", "6 ft", "Apr-Sep"]
  Field.obstacle(0, :height).set(edit garden, "4")
  expect values(:thing(:obstacle(0)), garden) == ["Oak", "5 ft", "4 ft", "0 ft", "Apr-Sep"]
}

test "a trellis brings two more fields, and keeps them when it changes sides" {
  var garden = Plan { ..open_yard(), beds: [bed("Beans", area(0, 0, 8, 4))] }
  expect values(:thing(:bed(0)), garden) == ["Beans", "8 ft", "4 ft", "Apr-Sep", "6.0 h", "none"]
  Field.bed(0, :trellis).set(edit garden, "top")
  Field.bed(0, :trellis_height).set(edit garden, "5.5")
  Field.bed(0, :trellis).set(edit garden, "left")
  expect values(:thing(:bed(0)), garden)[5..] == ["left", "5.5 ft", "Apr-Sep"]
}

test "a value can be typed back as it's shown, and text that's refused changes nothing" (
  seed: u64,
  junk: Text,
) {
  garden = samples.random_yard(seed)
  for subject in [Subject.thing(:obstacle(0)), Subject.thing(:bed(0)), Subject.yard] {
    for field in subject.fields(garden) {
      var retyped = copy garden, spoiled = copy garden
      field.set(edit retyped, field.value(garden))
      expect field.value(retyped) == field.value(garden)
      field.set(edit spoiled, junk) catch _ { expect spoiled == garden }
    }
  }
}
