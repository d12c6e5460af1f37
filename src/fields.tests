import ./keyboard { after_keys, shown_value }
import ./readings { sheet_of }
import ./samples { area, bed, open_yard, tree }

fn values(subject: Subject, garden: Plan) -> List<Text> {
  subject.fields(garden).map(field => field.value(garden))
}

test "a tree's crown spreads around its trunk" {
  var oak = tree(area(4, 4, 5, 5), 20)
  ObstacleField.spread.set(edit oak, :feet, each("1", "8", "13"))
  expect oak.ground() == area(6, 6, 1, 1)
}

test "a tree is never lower than its branches" {
  var garden = Plan { ..open_yard(), obstacles: [tree(area(4, 4, 5, 5), 20)] }
  expect Field.obstacle(0, :clearance).set(edit garden, "21") fails Refusal {
    message: "The tree is only 20 ft tall.",
  }

  Field.obstacle(0, :height).set(edit garden, "30")
  expect values(:thing(:obstacle(0)), garden) == ["Oak", "5 ft", "30 ft", "6 ft", "Apr-Sep"]
  Field.obstacle(0, :height).set(edit garden, "4")
  expect values(:thing(:obstacle(0)), garden) == ["Oak", "5 ft", "4 ft", "0 ft", "Apr-Sep"]
}

test "a value can be typed back as it's shown, and text that's refused changes nothing" (
  seed: u64,
  junk: Text,
) {
  garden = samples.random_yard(seed)
  for subject in [Subject.thing(:obstacle(0)), Subject.thing(:bed(0)), Subject.yard] {
    for field in subject.fields(garden) {
      var retyped = copy garden, spoiled = copy garden
      if field is :yard(:fence) and field.value(garden) == "varies" {
        expect field.set(edit retyped, "varies") fails Refusal { .. }
      } else {
        field.set(edit retyped, field.value(garden))
      }

      expect field.value(retyped) == field.value(garden)
      field.set(edit spoiled, junk) catch _ { expect spoiled == garden }
    }
  }
}

fn furnished_yard() -> Plan {
  var garden = Plan {
    ..open_yard(),
    obstacles: [samples.house(area(0, 0, 6, 4), 12), tree(area(10, 10, 5, 5), 20)],
    beds: [bed("Kale", area(0, 8, 2, 2)), bed("Beans", area(16, 0, 8, 4), trellis: :left)],
  }

  // With months of its own, the trellis doesn't follow the season.
  Field.bed(1, :trellis_leaves).set(edit garden, "Jun-Aug")
  boundary.enclose(edit garden, 400)
  garden
}

// What every form in the plan shows, by field.
fn all_values(garden: Plan) -> List<(Field, Text)> {
  subjects = [
    Subject.yard,
    :thing(:obstacle(0)),
    :thing(:obstacle(1)),
    :thing(:bed(0)),
    :thing(:bed(1)),
  ]
  subjects.flat_map(subject => subject.fields(garden).map(field => (field, field.value(garden))))
}

test "typing in a field changes that value, and no other" {
  (field, text): (Field, Str) = each(
    (:yard(:latitude), "12.5° S"),
    (:yard(:north), "33°"),
    (:yard(:width), "31 ft"),
    (:yard(:depth), "31 ft"),
    (:yard(:fence), "9 ft"),
    (:obstacle(0, :width), "9 ft"),
    (:obstacle(0, :depth), "9 ft"),
    (:obstacle(0, :height), "9 ft"),
    (:obstacle(1, :name), "Elm"),
    (:obstacle(1, :spread), "9 ft"),
    (:obstacle(1, :height), "9 ft"),
    (:obstacle(1, :clearance), "9 ft"),
    (:obstacle(1, :leaves), "May-Oct"),
    (:bed(1, :name), "Peas"),
    (:bed(1, :width), "3 ft"),
    (:bed(1, :depth), "3 ft"),
    (:bed(1, :season), "May-Oct"),
    (:bed(1, :target), "7.5 h"),
    (:bed(1, :trellis), "bottom"),
    (:bed(1, :trellis_height), "9 ft"),
    (:bed(1, :trellis_leaves), "May-Oct"),
    (:bed(1, :built), "yes"),
  )

  var garden = furnished_yard()
  field.set(edit garden, text)
  expect all_values(garden) == all_values(furnished_yard())
    .map(((other, value)) => (other, if other == field { Text(text) } else { value }))
}

test "a trellis brings two more fields, and keeps them when it changes sides" {
  var garden = Plan { ..open_yard(), beds: [bed("Beans", area(0, 0, 8, 4))] }
  expect values(:thing(:bed(0)), garden)
    == ["Beans", "8 ft", "4 ft", "Apr-Sep", "6.0 h", "none", "no"]
  Field.bed(0, :trellis).set(edit garden, "top")
  Field.bed(0, :trellis_height).set(edit garden, "5.5")
  Field.bed(0, :trellis).set(edit garden, "left")
  expect values(:thing(:bed(0)), garden)[5..] == ["left", "5.5 ft", "Apr-Sep", "no"]
}

test "a trellis that's in leaf all year follows a whole year's season, whenever that starts" {
  var garden = Plan { ..open_yard(), beds: [bed("Beans", area(0, 0, 8, 4), trellis: :top)] }
  Field.bed(0, :trellis_leaves).set(edit garden, "all")
  Field.bed(0, :season).set(edit garden, "Apr-Mar")
  expect Field.bed(0, :trellis_leaves).value(garden) == "Jan-Dec"
  Field.bed(0, :season).set(edit garden, "May-Sep")
  expect Field.bed(0, :trellis_leaves).value(garden) == "May-Sep"
}

// Draws Beans at (16, 10) for Apr-Sep, with a trellis on the bottom and these months typed for it.
fn trellised_beans(months: Str) -> Plan {
  typed = "←←←↑↑↑↑b\rBeans\r8\r4\r\r\rbottom\r\r{months}\r\r"
  after_keys(samples.yard_at_42(40, 30, []), typed).garden
}

const to_winter = "\te↓↓↓Oct-Mar\r\r\r\r"
const trellis_line = "A trellis 7 ft tall stands along its south side (bottom on the map)"

test "a trellis's months follow its bed's season, and one u brings back both" {
  garden = trellised_beans("")
  expect garden.beds[0].area == area(16, 10, 8, 4) and sheet_of(garden).contains("gets 0.2 h")
  expect shown_value(after_keys(garden, to_winter)) == "Oct-Mar"

  printed = sheet_of(after_keys(garden, to_winter + "\r\r").garden)
  for text in ["too shady", "gets 0.0 h", "{trellis_line}."] { expect printed.contains(text) }
  expect after_keys(garden, to_winter + "\r\ru").garden == garden
}

test "a trellis keeps months of its own, and the sheet gives them" {
  garden = trellised_beans("Jun-Aug")
  expect shown_value(after_keys(garden, to_winter)) == "Jun-Aug"

  printed = sheet_of(after_keys(garden, to_winter + "\r\r").garden)
  expect printed.contains(": sunny") and printed.contains("gets 8.9 h")
  expect printed.contains("{trellis_line}, in leaf Jun-Aug.")
}
