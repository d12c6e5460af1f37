import ./calendar { Months }
import ./display { screen_after }
import ./samples { area, bed, open_yard }
import ./plan { Plan }

// Some of the panel's rows, without the space at their ends.
fn rows(state: App, from: Size, to: Size, columns: Size = width) -> List<Text> {
  var frame = Frame.new((columns, 16))
  draw(edit frame, state)
  frame.runs()[from..to].map(row => Text(row.map(run => run.text).join("").trim_end()))
}

test "the compass turns with north, and shows where the sun is" {
  // With north to the right, the sun is due east at the bottom of the map a little after 8:00.
  garden = Plan { ..open_yard(), site: sun.Site { latitude: 4000, north: 90 } }
  expect rows(App.new(garden), 0, 5, 9) == ["    W", "", "S   +   N", "", "    E"]
  expect rows(App { ..App.new(garden), lens: :shadows, step: 81 }, 0, 5, 9)
    == ["    W", "", "S   +   N", "", "    ☼"]
  expect rows(App { ..App.new(garden), lens: :shadows, step: 120 }, 2, 3, 9) == ["☼   +   N"]
}

test "the spot's hours are those of its worst day, even in the middle of the season" {
  leeks = plan.Bed { ..bed("Leeks", area(0, 0, 1, 1)), season: Months { first: :may, last: :aug } }
  garden = Plan { ..open_yard(), site: sun.Site { latitude: -4000, north: 0 }, beds: [leeks] }
  expect rows(App.new(garden), 6, 7) == ["Here: 9.1 h on Jun 21"]
}

test "the chart has each month's whole hours" {
  // At 40° north, they're 9, 10, 11, 13, 14, 14, 14, 13, 12, 11, 9 and 9.
  expect rows(App.new(open_yard()), 7, 10)
    == ["▁▁▂▂▃▃▅▅▆▆▆▆▆▆▅▅▄▄▃▃▁▁▁▁", "█".repeat(24), "J F M A M J J A S O N D"]
}

test "the panel gives the sun under the cursor, and each bed's verdict" {
  expect screen_after(open_yard(), "").contains("Here: 11.7 h on Sep 30")
  expect screen_after(open_yard(), "v").contains("Here: 14.9 h on Jun 21")

  beds = [
    bed("Kale", area(0, 0, 4, 4)),
    bed("Peas", area(8, 12, 8, 2), trellis: :bottom),
    bed("Mint", area(23, 0, 2, 2)),
  ]
  screen = screen_after(Plan { ..open_yard(), beds }, "")
  for row in ["h sunny", "h shady", "won't fit"] { expect screen.contains(row) }
}

test "a list of beds that has scrolled keeps each verdict beside its own bed" {
  beds = List.filled_by(18, i => {
    plan.Bed { ..bed("Bed {i + 10}", area(0, i, 4, 1)), target: 117 + i % 2 }
  })

  screen = screen_after(Plan { ..open_yard(), beds }, "\t".repeat(17))
  expect screen.contains("Bed 25       11.7 h shady")
    and screen.contains("Bed 26       11.7 h sunny")
  expect not screen.contains("Bed 10")
}
