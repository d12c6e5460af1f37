import ../keyboard { after_keys, type_keys }
import ../readings { sheet_of }
import ../samples { area, bed, open_yard, tree, with_beans }

test "Tab picks up each thing in turn" {
  expect after_keys(with_beans(), "\t\t↓").garden.beds[1].area == area(0, 1, 2, 2)
  expect after_keys(with_beans(), "\t\t\t").held() == :bed(0)
  expect after_keys(open_yard(), "\t").notice == "Nothing is drawn yet."
}

test "it's the thing that's held that slides or is removed, and no other" {
  (oak, shed) = (tree(area(9, 6, 5, 5), 30), samples.house(area(0, 0, 2, 2), 8))
  garden = Plan { ..open_yard(), obstacles: [oak, shed] }
  expect after_keys(garden, "\t\t→").garden.obstacles == [oak, samples.house(area(1, 0, 2, 2), 8)]
  expect after_keys(garden, "\t\tx").garden.obstacles == [oak]
  expect after_keys(with_beans(), "\t\tx").garden.beds == with_beans().beds[..1]
}

test "a bed slides while it's held, and one undo takes back the whole slide" {
  expect after_keys(with_beans(), "\r→→↓\r→→").garden.beds[0].area == area(11, 8, 6, 3)
  expect after_keys(with_beans(), "\r→→↓\r\r←←←u").garden.beds[0].area == area(11, 8, 6, 3)
  expect after_keys(with_beans(), "\r→→↓u").garden == with_beans()
}

test "Shift slides a bed by five cells, and Space puts it down" {
  garden = samples.kale_in_the_corner()
  var state = after_keys(garden, "\t⇒⇒⇓ →")
  expect state.garden.beds[0].area == area(14, 8, 8, 4)
  for text in [": sunny", "gets 8.6 h", "is 14 ft from Left fence", "is 8 ft from Top fence"] {
    expect sheet_of(state.garden).contains(text)
  }

  type_keys(edit state, "u")
  expect state.garden == garden
}

test "a built bed can be slid, turned and edited, but s only says that it's built" {
  var garden = with_beans()
  garden.beds[0].is_built = true
  expect after_keys(garden, "\t→rePeas↑\r").garden.beds[0]
    == plan.Bed { ..bed("Peas", area(11, 6, 3, 6), trellis: :right), is_built: true }

  held = each("", "\t")
  expect after_keys(garden, held + "s")
    == App { ..after_keys(garden, held), notice: "Beans is already built." }
}
