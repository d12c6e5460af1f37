import ./calendar
import ./display { Display }
import ./grid
import ./keyboard { after_keys }
import ./pick { Pick }
import ./plan { Plan }
import ./samples { area, bed, built, open_yard }

test "a bed is said to turn if r turns it, and to move if it slides" {
  (width, trellis): (Int, plan.Side?) = each((8, none), (8, :top), (4, :top))
  beans = bed("Beans", area(5, 5, width, 4), trellis)
  var garden = Plan { ..open_yard(), beds: [beans] }
  Pick.bed(0).turn(edit garden)
  turned = garden.beds[0]
  expect change(beans, beans) == "stays" and change(built(beans), built(beans)) == "built"
  expect change(beans, turned) == "turns"
  expect change(beans, Bed { ..beans, area: area(5, 6, width, 4) }) == "moves"
  expect change(beans, Bed { ..turned, area: area(0, 0, 4, width) }) == "moves, turns"
}

test "a proposal lists each bed as it is and as it would be, and Enter makes that so" {
  state = after_keys(samples.kale_and_beans(), "a")
  lines = Display(state, "").text().lines().map(line => Text(line))
  expect lines[9].ends_with("Kale         moves")
    and lines[10].ends_with("11.7 h sunny→11.7 h sunny")
  expect lines[11].ends_with("Beans        moves, turns")
    and lines[12].ends_with(" 0.2 h shady→ 9.0 h sunny")
  expect Display(state, "\rm").text().contains("Its dimmest cell gets 9.0 h")
}

test "the list says that a bed is kept, and has every bed's hours for the layout as it stands" {
  state = after_keys(samples.herbs_by_the_door(), "a")
  herbs = Display(state, "\tk").text().lines().map(line => Text(line))
  expect herbs[9].ends_with("Herbs        kept") and herbs[10].ends_with("5.4 h sunny→ 5.3 h sunny")
  expect herbs[11].ends_with("Beans        moves") and herbs[12].ends_with("→ 8.7 h sunny")
  expect herbs[21].starts_with("Herbs: sunny. Dimmest cell 5.3 h")

  beans = Display(state, "\t\tk").text().lines().map(line => Text(line))
  expect beans[9].ends_with("Herbs        moves") and beans[10].ends_with("→ 7.3 h sunny")
  expect beans[11].ends_with("Beans        kept") and beans[12].ends_with("→ 5.9 h sunny")
  expect Display(state, "\t\tkk").text() == Display(state, "\t\t").text()
}

// Each bed has a row of its own. The first is outside the yard, the second is built, and the third
// has a low trellis on its south side.
fn many_beds(count: Size) -> Plan {
  june = calendar.Months { first: :jun, last: :jun }
  var beds = List.filled_by(count, i => plan.Bed {
    ..bed("Bed {i + 10}", area(0, 3 * i, 3, 1)),
    season: june,
  })

  beds[0].area = area(-1, 0, 3, 1)
  beds[1].is_built = true
  beds[2].trellis = plan.Trellis { side: :bottom, height: 50, leaves: june }
  Plan { ..open_yard(), width: 3, depth: 3 * count - 2, beds }
}

test "all of twelve beds can be read at once on a small terminal, and so can all of eight" {
  count = each(8, 9, 12)
  state = App { ..after_keys(many_beds(count), "a"), save_problem: each("", "the disk is full") }
  screen = Display(state, "").text()
  expect screen.count("h sunny") == 2 * count - 1 and screen.contains("Bed {count + 9}")
  if count == 12 {
    expect screen.contains("Bed 10          won't fit→")
    expect screen.contains("■ Bed 11     ") and screen.contains("h sunny built")
    expect screen.contains("Bed 21       14.7 h sunny→14.7 h sunny stays")
  }
}

test "all of twelve beds are listed when the last is kept, and the map goes to it" {
  set_time_limit(120s)
  beds =
    List.filled_by(12, i => samples.may_bed("Bed {i + 1}", 1 + 10 * (i % 6), 26 + 8 * (i / 6), 6))
  var state = after_keys(samples.fenced_yard(beds, width: 60, depth: 40), "a")
  state.cursor = state.as_shown().garden.beds[11].area.middle()
  kept = Display(state, "k")
  screen = kept.text()
  lines = screen.lines()
  for i in 0..11 {
    expect lines[9 + i].contains("Bed {i + 1} ")
      and lines[9 + i].cut_text("→").1?.contains("h sunny") == true
  }

  expect lines[20].ends_with("Bed 12        0.0 h shady→ 0.0 h shady kept")
  expect kept.state.as_shown().garden.beds[11].area == area(51, 34, 8, 4)
  expect kept.state.cursor == grid.Cell { x: 54, y: 35 } and screen.contains("[]")
  expect lines[21].starts_with("Bed 12: too shady.")
}

test "Tab goes from bed to bed in a proposal, and scrolls a list that's too long" {
  state = after_keys(many_beds(20), "a")
  expect Display(state, "").text().contains("20 beds")
    and not Display(state, "").text().contains("Bed 29   ")
  expect Display(state, "\t\t").text().contains("Bed 11: sunny.")
  expect Display(state, "\t\x1b[Z").text().contains("Bed 29       14.7 h sunny→")
}

test "a proposal can be drawn on a screen of any size" (columns: u8, rows: u8, is_long: Bool) {
  _ = Display(after_keys(many_beds(if is_long { 9 } else { 3 }), "a"), "\t", (columns, rows))
}

test "the screen says why a layout can't be taken, for as long as it can't" {
  state = after_keys(many_beds(3), "a")
  spoiled = Display(state, "\tk" + each("", "\r", "\r\t")).text()
  expect spoiled.starts_with("Proposal: ") and spoiled.contains("won't fit→   won't fit")
  expect spoiled.contains("This can't be taken: Bed 10 is outside the yard.")
  expect spoiled.contains("k keep  Esc drop") and not spoiled.contains("Enter takes")
  expect Display(state, "\tk\rk").text() == Display(state, "\t").text()
}
