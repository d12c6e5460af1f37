import ./calendar
import ./display { Display, down, far_right, left, right, screen_after, up }
import ./grid
import ./keyboard { after_keys }
import ./plan { Plan }
import ./samples { area, bed, full_yard, house, open_yard }

test "the map shows the hours of the season's worst day, and then of each day" {
  arctic = Plan { ..open_yard(), site: sun.Site { latitude: 6000, north: 0 } }
  expect screen_after(arctic, "").contains("worst day, Apr-Sep")
  expect screen_after(arctic, "").contains(" +".repeat(24))

  december = screen_after(arctic, "v" + "]".repeat(18))
  expect december.contains("Hours of sun on Dec 21") and december.contains(" 5".repeat(24))
}

test "houses, fences, trees and trellises are drawn" {
  screen = screen_after(full_yard(), "")
  for mark in ["░░".repeat(8), "││", "()", "♣", "#"] { expect screen.contains(mark) }
}

test "the panel gives the sun under the cursor, and each bed's verdict" {
  expect screen_after(open_yard(), "").contains("Here: 11.7 h on Sep 30")
  expect screen_after(open_yard(), "v").contains("Here: 14.9 h on Jun 21")

  beds = [
    bed("Kale", area(0, 0, 4, 4)),
    bed("Peas", area(8, 12, 8, 2), trellis: :bottom),
    bed("Mint", area(23, 0, 2, 2)),
  ]
  screen = screen_after(Plan { ..open_yard(), beds }, "")
  for row in ["h sunny", "h shady", "won't fit"] { expect screen.contains(row) }
}

// Kale meets its target exactly, Peas is one step short, and Mint is in full sun but over the edge.
fn three_verdicts() -> Plan {
  Plan {
    ..open_yard(),
    beds: [
      plan.Bed { ..bed("Kale", area(0, 0, 4, 1)), target: 117 },
      plan.Bed { ..bed("Peas", area(8, 12, 8, 1)), target: 118 },
      bed("Mint", area(23, 0, 2, 1)),
    ],
  }
}

test "each bed has its own verdict in the panel, below the map and on the sheet" {
  (tabs, row, title, heading): (Int, Str, Str, Str) = each(
    (1, "Kale         11.7 h sunny", "Kale: sunny.", "Kale, 4 ft by 1 ft: sunny"),
    (2, "Peas         11.7 h shady", "Peas: too shady.", "Peas, 8 ft by 1 ft: too shady"),
    (3, "Mint            won't fit", "Mint: outside the yard.", "Mint, 2 ft by 1 ft: outside"),
  )

  expect screen_after(three_verdicts(), each("", "\t", "v", "vv")).contains(row)
  expect screen_after(three_verdicts(), "\t".repeat(tabs)).contains(title)
  expect screen_after(three_verdicts(), "m").contains(heading)
}

test "a list of beds that has scrolled keeps each verdict beside its own bed" {
  beds = List.filled_by(18, i => {
    plan.Bed { ..bed("Bed {i + 10}", area(0, i, 4, 1)), target: 117 + i % 2 }
  })

  screen = screen_after(Plan { ..open_yard(), beds }, "\t".repeat(17))
  expect screen.contains("Bed 25       11.7 h shady")
    and screen.contains("Bed 26       11.7 h sunny")
  expect not screen.contains("Bed 10")
}

test "what's under the cursor is described" {
  expect screen_after(full_yard(), "").contains("11 ft from the left edge, 8 ft from the top")
  expect screen_after(full_yard(), up.repeat(5) + right.repeat(6))
    .contains("Oak, 7 ft by 7 ft, 18 ft tall, in leaf Apr-Sep")
  expect screen_after(full_yard(), up.repeat(5) + left.repeat(6))
    .contains("Beans: sunny. Dimmest cell")
}

test "time skips the night, unless the night is all there is" {
  expect screen_after(open_yard(), "<<<<,,,,").contains("at 4:36")
  expect screen_after(open_yard(), "<<<<,,,,,").contains("at 19:24")

  antarctic = Plan { ..open_yard(), site: sun.Site { latitude: -8000, north: 0 } }
  screen = screen_after(antarctic, "..")
  expect screen.contains("The sun is down.") and screen.contains(" :".repeat(24))
}

test "the yard's form sets the latitude, north, units, size and fence" {
  screen = screen_after(open_yard(), "y34 S\rright\rm\r6\r4.5\r1.8\r")
  for text in ["34° S", "North at 90°", "6 m × 4.5 m", "Oct-Mar", "══"] {
    expect screen.contains(text)
  }
}

test "a value that's refused keeps the form on its row, and says why" {
  expect screen_after(open_yard(), "y95\r").contains("Type degrees up to 90")
  expect screen_after(open_yard(), "y95\r555\x7f\r\r\r\r\r\r").contains("55° N")
}

test "Esc drops a form's changes, and u takes back one that was saved" {
  expect screen_after(open_yard(), "y55\r\x1b").contains("40° N")
  expect screen_after(open_yard(), "nnNNN").contains("North at 355°")
  expect screen_after(open_yard(), "nnu").contains("North at 5°")
  expect screen_after(open_yard(), "nuu").contains("There's nothing to undo.")
}

test "e opens the form of what's under the cursor" {
  expect screen_after(full_yard(), "e").contains("Move the cursor onto something first.")
  typed = up.repeat(5) + left.repeat(6) + "ePeas\r\r\r\r\rbottom\r\r\r\r"
  expect screen_after(full_yard(), typed).contains("Peas: too shady.")
}

test "a bed's cells show its own season, and the ground shows that of the last bed held" {
  winter = plan.Bed {
    ..bed("Leeks", area(0, 0, 3, 1)),
    season: calendar.Months { first: :nov, last: :feb },
  }

  garden = Plan { ..open_yard(), beds: [bed("Kale", area(0, 5, 3, 1)), winter] }
  expect screen_after(garden, "").contains(" 9 9 9 + +")
  expect screen_after(garden, "\t\t\r").contains("worst day, Nov-Feb")
  expect screen_after(garden, "\t\t\r").contains(" + + + 9 9")
}

test "suggestions are numbered on the map, with their hours below it" {
  screen = screen_after(full_yard(), "\ts")
  expect screen.contains("2.") and screen.contains("··") and screen.contains("h sunny    2  ")
}

test "m shows the measurements until the next key, which does nothing else" {
  expect screen_after(full_yard(), "m").contains("is 16 ft from Fence.")
  expect screen_after(full_yard(), "mv") == screen_after(full_yard(), "")
}

test "the help scrolls" {
  expect not screen_after(open_yard(), "?").contains("Quit")
  expect screen_after(open_yard(), "?" + down.repeat(12)).contains("Quit")
}

test "a bed shows its name until it's picked, and a tree is bare out of season" {
  expect screen_after(Plan { ..open_yard(), beds: [bed("Kale", area(0, 0, 4, 2))] }, "")
    .contains(" +Kale +")
  expect not screen_after(Plan { ..open_yard(), beds: [bed("Kale", area(0, 0, 4, 2))] }, "\t")
    .contains("+Kale")
  expect not screen_after(full_yard(), "v" + "]".repeat(18)).contains("♣")
}

// The colors of the top halves of the screen's cells.
fn upper_colors(typed: Str) -> Set<Text> {
  garden = Plan { ..open_yard(), width: 50, depth: 38, obstacles: [house(area(46, 0, 4, 4), 9)] }
  runs = Display(App.new(garden), typed).frame.runs().flatten()
  Set.of(runs.filter(run => run.text.contains("▀")).map(run => "{run.style.color}"))
}

test "zooming out shows the far corner of a larger yard" {
  expect upper_colors("").is_empty()
  expect upper_colors("z").has("{palette.house.color()}")
}

test "the map scrolls to keep the cursor in sight, to the end of the world" {
  expect screen_after(Plan { ..open_yard(), width: 200 }, right.repeat(60)).contains("[]")
  expect screen_after(open_yard(), far_right.repeat(210) + right.repeat(9)).contains("[]")
}

test "a screen of any size can be drawn" (columns: u8, rows: u8, is_zoomed_out: Bool) {
  _ = Display(App { ..App.new(full_yard()), is_zoomed_out }, "", (columns, rows))
}

test "the list of beds and the sheet mark a built bed, and no other" {
  expect not screen_after(three_verdicts(), "").contains("■")

  listed = screen_after(three_verdicts(), "\te\x1b[Ayes\r")
  expect listed.contains("■ Kale       11.7 h sunny") and listed.contains("■ built")
  expect listed.count("■") == 2

  sheet = screen_after(three_verdicts(), "\te\x1b[Ayes\rm")
  expect sheet.contains("Kale, 4 ft by 1 ft: sunny, already built")
  expect sheet.count("already built") == 1
}

fn proposing(garden: Plan) -> App { after_keys(garden, "a") }

test "the screen says when it's searching, and the hints and the help have the key" {
  searching = screen_after(full_yard(), "a", ends_searches: false)
  expect searching.starts_with("Searching… Hours of sun") and searching.contains("Esc stops.")
  expect screen_after(full_yard(), "a\x1b\x1b", ends_searches: false)
    == screen_after(full_yard(), "")
  expect screen_after(full_yard(), each("", "\t")).contains("a arrange")
  expect screen_after(full_yard(), "?").contains("a         Arrange all the unbuilt beds.")
}

// The map's rows on a screen of 80 by 24, and the row below it.
fn map_of(screen: Str) -> List<List<Char>> {
  screen.lines()[1..22].map(line => line.pad_end(54).char_list()[..54])
}

test "a proposal's map has its own layout, hours and shadows, and says that it's a proposal" {
  state = proposing(samples.kale_and_beans())
  view = each("", "v", "vv", "vv>>[", "z", up + up + left)
  screen = Display(state, view).text()
  expect screen.starts_with("Proposal: ")
  expect map_of(screen) == map_of(screen_after(state.as_shown().garden, view))
  expect map_of(screen) != map_of(screen_after(state.garden, view))
  expect not Display(state, each("\r", "\x1b\x1b")).text().contains("Proposal")
}

test "a proposal lists each bed as it is and as it would be, and Enter makes that so" {
  state = proposing(samples.kale_and_beans())
  lines = Display(state, "").text().lines().map(line => Text(line))
  expect lines[9].ends_with("Kale         moves")
    and lines[10].ends_with("11.7 h sunny→11.7 h sunny")
  expect lines[11].ends_with("Beans        moves, turns")
    and lines[12].ends_with(" 0.2 h shady→ 9.0 h sunny")
  expect Display(state, "\rm").text().contains("Its dimmest cell gets 9.0 h")
}

// Each bed has a row of its own. The first is outside the yard, the second is built, and the third
// has a low trellis on its south side.
fn many_beds(count: Size) -> Plan {
  june = calendar.Months { first: :jun, last: :jun }
  var beds = List.filled_by(count, i => plan.Bed {
    ..bed("Bed {i + 10}", area(0, 3 * i, 3, 1)),
    season: june,
  })

  beds[0].area = area(-1, 0, 3, 1)
  beds[1].is_built = true
  beds[2].trellis = plan.Trellis { side: :bottom, height: 50, leaves: june }
  Plan { ..open_yard(), width: 3, depth: 3 * count - 2, beds }
}

test "all of twelve beds can be read at once on a small terminal, and so can all of eight" {
  count = each(8, 9, 12)
  state = App { ..proposing(many_beds(count)), save_problem: each("", "the disk is full") }
  screen = Display(state, "").text()
  expect screen.count("h sunny") == 2 * count - 1 and screen.contains("Bed {count + 9}")
  if count == 12 {
    expect screen.contains("Bed 10          won't fit→")
    expect screen.contains("■ Bed 11     ") and screen.contains("h sunny built")
    expect screen.contains("Bed 21       14.7 h sunny→14.7 h sunny stays")
  }
}

test "Tab goes from bed to bed in a proposal, and scrolls a list that's too long" {
  state = proposing(many_beds(20))
  expect Display(state, "").text().contains("20 beds")
    and not Display(state, "").text().contains("Bed 29   ")
  expect Display(state, "\t\t").text().contains("Bed 11: sunny.")
  expect Display(state, "\t\x1b[Z").text().contains("Bed 29       14.7 h sunny→")
}

test "a proposal can be drawn on a screen of any size" (columns: u8, rows: u8, is_long: Bool) {
  _ = Display(proposing(many_beds(if is_long { 9 } else { 3 })), "\t", (columns, rows))
}

test "the hints name k during a proposal, and the help explains it" {
  expect Display(proposing(samples.kale_and_beans()), "")
    .text()
    .contains("k keeps a bed where you have it.")
  expect not screen_after(full_yard(), each("", "\t", "a"), ends_searches: false).contains("k keep")
  expect screen_after(full_yard(), "?")
    .contains("k         In a proposal, keep a bed where you have it, or let it move.")
}

test "the list says that a bed is kept, and has every bed's hours for the layout as it stands" {
  state = proposing(samples.herbs_by_the_door())
  herbs = Display(state, "\tk").text().lines().map(line => Text(line))
  expect herbs[9].ends_with("Herbs        kept") and herbs[10].ends_with("5.4 h sunny→ 5.3 h sunny")
  expect herbs[11].ends_with("Beans        moves") and herbs[12].ends_with("→ 8.7 h sunny")
  expect herbs[21].starts_with("Herbs: sunny. Dimmest cell 5.3 h")

  beans = Display(state, "\t\tk").text().lines().map(line => Text(line))
  expect beans[9].ends_with("Herbs        moves") and beans[10].ends_with("→ 7.3 h sunny")
  expect beans[11].ends_with("Beans        kept") and beans[12].ends_with("→ 5.9 h sunny")
  expect Display(state, "\t\tkk").text() == Display(state, "\t\t").text()
}

test "the map has a kept bed in its own place, and the shade of its trellis" {
  state = proposing(samples.herbs_by_the_door())
  var drawn = App { ..App.new(state.as_shown().garden), cursor: grid.Cell { x: 33, y: 11 } }
  drawn.garden.beds[1].area = area(30, 10, 8, 4)
  for view in ["", "v", "vv<<", "z"] {
    expect map_of(Display(state, "\t\tk" + view).text()) == map_of(Display(drawn, view).text())
  }

  // This is the third row of Herbs, whose cells had over 8 h.
  expect Display(state, "\t\tk").text().lines()[3][2..18] == " 7".repeat(8)
}

test "all of twelve beds are listed when the last is kept, and the map goes to it" {
  set_time_limit(120s)
  beds =
    List.filled_by(12, i => samples.may_bed("Bed {i + 1}", 1 + 10 * (i % 6), 26 + 8 * (i / 6), 6))
  var state = proposing(samples.fenced_yard(beds, width: 60, depth: 40))
  state.cursor = state.as_shown().garden.beds[11].area.middle()
  kept = Display(state, "k")
  screen = kept.text()
  lines = screen.lines()
  for i in 0..11 {
    expect lines[9 + i].contains("Bed {i + 1} ")
      and lines[9 + i].cut_text("→").1?.contains("h sunny") == true
  }

  expect lines[20].ends_with("Bed 12        0.0 h shady→ 0.0 h shady kept")
  expect kept.state.as_shown().garden.beds[11].area == area(51, 34, 8, 4)
  expect kept.state.cursor == grid.Cell { x: 54, y: 35 } and screen.contains("[]")
  expect lines[21].starts_with("Bed 12: too shady.")
}

test "the screen says why a layout can't be taken, for as long as it can't" {
  state = proposing(many_beds(3))
  spoiled = Display(state, "\tk" + each("", "\r", "\r\t")).text()
  expect spoiled.starts_with("Proposal: ") and spoiled.contains("won't fit→   won't fit")
  expect spoiled.contains("This can't be taken: Bed 10 is outside the yard.")
  expect spoiled.contains("k keep  Esc drop") and not spoiled.contains("Enter takes")
  expect Display(state, "\tk\rk").text() == Display(state, "\t").text()
}

test "of two beds in one place, the one that k or Tab went to is drawn and described" {
  state = proposing(samples.kale_and_beans())
  (beans, kale) = (Display(state, "\t\tk").text(), Display(state, "\t\tk\t").text())
  expect kale.contains("Kale: overlaps Beans.") and not kale.contains("#")
  expect beans.contains("Beans: overlaps Kale.") and beans.count("#") == 8
}

test "the screen says that s is searching, for as long as it is" {
  searching = Display(App.new(full_yard()), "\ts", ends_searches: false)
  expect searching.text().starts_with("Searching… Hours of sun")
  expect searching.text().contains("Esc stops.")
  expect not Display(searching.state, "").text().contains("Searching")
}
