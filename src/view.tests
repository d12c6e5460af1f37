// Tests of the whole screen, where several of its parts have to agree.
import ./display { Display, left, screen_after, up }
import ./grid
import ./keyboard { after_keys }
import ./samples { area, full_yard, three_verdicts }

test "a screen of any size can be drawn" (columns: u8, rows: u8, is_zoomed_out: Bool) {
  _ = Display(App { ..App.new(full_yard()), is_zoomed_out }, "", (columns, rows))
}

test "each bed has its own verdict in the panel, below the map and on the sheet" {
  (tabs, row, title, heading): (Int, Str, Str, Str) = each(
    (1, "Kale         11.7 h sunny", "Kale: sunny.", "Kale, 4 ft by 1 ft: sunny"),
    (2, "Peas         11.7 h shady", "Peas: too shady.", "Peas, 8 ft by 1 ft: too shady"),
    (3, "Mint            won't fit", "Mint: outside the yard.", "Mint, 2 ft by 1 ft: outside"),
  )

  expect screen_after(three_verdicts(), each("", "\t", "v", "vv")).contains(row)
  expect screen_after(three_verdicts(), "\t".repeat(tabs)).contains(title)
  expect screen_after(three_verdicts(), "m").contains(heading)
}

test "the list of beds and the sheet mark a built bed, and no other" {
  expect not screen_after(three_verdicts(), "").contains("■")

  listed = screen_after(three_verdicts(), "\te\x1b[Ayes\r")
  expect listed.contains("■ Kale       11.7 h sunny") and listed.contains("■ built")
  expect listed.count("■") == 2

  sheet = screen_after(three_verdicts(), "\te\x1b[Ayes\rm")
  expect sheet.contains("Kale, 4 ft by 1 ft: sunny, already built")
  expect sheet.count("already built") == 1
}

test "the screen says when it's searching, and the hints and the help have the key" {
  searching = screen_after(full_yard(), "a", ends_searches: false)
  expect searching.starts_with("Searching… Hours of sun") and searching.contains("Esc stops.")
  expect screen_after(full_yard(), "a\x1b\x1b", ends_searches: false)
    == screen_after(full_yard(), "")
  expect screen_after(full_yard(), each("", "\t")).contains("a arrange")
  expect screen_after(full_yard(), "?").contains("a         Arrange all the unbuilt beds.")
}

test "the screen says that s is searching, for as long as it is" {
  searching = Display(App.new(full_yard()), "\ts", ends_searches: false)
  expect searching.text().starts_with("Searching… Hours of sun")
  expect searching.text().contains("Esc stops.")
  expect not Display(searching.state, "").text().contains("Searching")
}

test "suggestions are numbered on the map, with their hours below it" {
  screen = screen_after(full_yard(), "\ts")
  expect screen.contains("2.") and screen.contains("··") and screen.contains("h sunny    2  ")
}

test "the hints name k during a proposal, and the help explains it" {
  expect Display(after_keys(samples.kale_and_beans(), "a"), "")
    .text()
    .contains("k keeps a bed where you have it.")
  expect not screen_after(full_yard(), each("", "\t", "a"), ends_searches: false).contains("k keep")
  expect screen_after(full_yard(), "?")
    .contains("k         In a proposal, keep a bed where you have it, or let it move.")
}

// The map's rows on a screen of 80 by 24, and the row below it.
fn map_of(screen: Str) -> List<List<Char>> {
  screen.lines()[1..22].map(line => line.pad_end(54).char_list()[..54])
}

test "a proposal's map has its own layout, hours and shadows, and says that it's a proposal" {
  state = after_keys(samples.kale_and_beans(), "a")
  view = each("", "v", "vv", "vv>>[", "z", up + up + left)
  screen = Display(state, view).text()
  expect screen.starts_with("Proposal: ")
  expect map_of(screen) == map_of(screen_after(state.as_shown().garden, view))
  expect map_of(screen) != map_of(screen_after(state.garden, view))
  expect not Display(state, each("\r", "\x1b\x1b")).text().contains("Proposal")
}

test "the map has a kept bed in its own place, and the shade of its trellis" {
  state = after_keys(samples.herbs_by_the_door(), "a")
  var drawn = App { ..App.new(state.as_shown().garden), cursor: grid.Cell { x: 33, y: 11 } }
  drawn.garden.beds[1].area = area(30, 10, 8, 4)
  for view in ["", "v", "vv<<", "z"] {
    expect map_of(Display(state, "\t\tk" + view).text()) == map_of(Display(drawn, view).text())
  }

  // This is the third row of Herbs, whose cells had over 8 h.
  expect Display(state, "\t\tk").text().lines()[3][2..18] == " 7".repeat(8)
}

test "of two beds in one place, the one that k or Tab went to is drawn and described" {
  state = after_keys(samples.kale_and_beans(), "a")
  (beans, kale) = (Display(state, "\t\tk").text(), Display(state, "\t\tk\t").text())
  expect kale.contains("Kale: overlaps Beans.") and not kale.contains("#")
  expect beans.contains("Beans: overlaps Kale.") and beans.count("#") == 8
}
