// These tests read the map as the gardener does, from the marks and colors on the screen.
import ./app { Hold }
import ./calendar { Day }
import ./display { Display, screen_after }
import ./light { Daylight }
import ./pick
import ./plan { Plan }
import ./samples { area, bed, full_yard, house, open_yard }
import ./searches

// One column of the screen.
data Glyph { char: Char, style: Style }

fn glyphs(state: App) -> List<List<Glyph>> {
  var frame = Frame.new((80, 40))
  draw(edit frame, state)
  frame.runs().map(row => {
    row.flat_map(run => run.text.char_list().map(char => Glyph { char, style: run.style }))
  })
}

// The map, with the cursor parked just beyond the yard's corner to show where that is.
type Screen { rows: List<List<Glyph>>, left: Int, top: Int }

fn Screen.of(state: App) -> Screen {
  rows = glyphs(App { ..state, cursor: Cell { x: -1, y: -1 } })
  row = rows.find_where(line => line.any(glyph => glyph.char == '[')) else panic("no cursor")
  column = rows[row].find_where(glyph => glyph.char == '[') else panic("no cursor")
  Screen { rows, left: column + 2, top: row + 1 }
}

fn Screen.mark(self, x: Int, y: Int) -> Char { @rows[@top + y][@left + 2 * x].char }

// The cell's right half, which has its hours.
fn Screen.hours(self, x: Int, y: Int) -> Glyph { @rows[@top + y][@left + 2 * x + 1] }

fn is_green(color: tui.Color) -> Bool { color is :rgb(red, green, blue) and green > max(red, blue) }

fn digit(steps: Int) -> Char { Char("0123456789+"[min(steps / 10, 10)]) }

// Every cell of an open yard gets 11.7 hours on September 30.
fn lone_bed(target: plan.Target) -> App {
  App.new(Plan { ..open_yard(), beds: [Bed { ..bed("Kale", area(4, 4, 3, 1)), target }] })
}

test "a bed's cell is green if it meets the target exactly, and red if it's one step short" {
  expect is_green(Screen.of(lone_bed(117)).hours(5, 4).style.color)
  expect not is_green(Screen.of(lone_bed(118)).hours(5, 4).style.color)
}

test "the same goes for a bed that's held, and for the zoomed out map" {
  (is_zoomed_out, target): (Bool, plan.Target) = (each(false, true), each(117, 118))
  state = App { ..lone_bed(target), mode: :holding(Hold { thing: :bed(0) }), is_zoomed_out }

  // Zoomed out, every other row of cells is drawn in the background color.
  colors = glyphs(state).flatten().flat_map(glyph => [glyph.style.color, glyph.style.background])
  expect colors.count(is_green) == if target == 118 { 0 } else if is_zoomed_out { 3 } else { 6 }
}

test "a bed's cells aren't green beyond the yard" {
  var state = lone_bed(60)
  state.garden.beds[0].area = area(22, 4, 3, 1)
  screen = Screen.of(state)
  expect is_green(screen.hours(23, 4).style.color) and not is_green(screen.hours(24, 4).style.color)
}

test "zoomed out, each cell is a dot in the color of its own hours" (seed: u64, day: Day) {
  garden = Plan { ..samples.random_yard(seed), beds: [] }
  cursor = Cell { x: -1, y: -1 }
  state = App { ..App.new(garden), cursor, lens: :day, day, is_zoomed_out: true }
  dots = glyphs(state).flat_map(row => {
    [row.map(glyph => glyph.style.color), row.map(glyph => glyph.style.background)]
  })

  top = dots.find_where(row => row.has(palette.cursor.color())) else panic("no cursor")
  left = dots[top].find(palette.cursor.color()) else panic("no cursor")
  daylight = Daylight.of(garden, day)
  for y in 0..garden.depth {
    for x in 0..garden.width {
      cell = Cell { x, y }
      if pick.standing_at(garden, cell) is none and pick.tree_over(garden, cell) is none {
        expect dots[top + 1 + y][left + 1 + x] == palette.heat(daylight.total(cell)).color()
      }
    }
  }
}

test "houses, fences, trees and trellises are drawn" {
  screen = screen_after(full_yard(), "")
  for mark in ["░░".repeat(8), "││", "()", "♣", "#"] { expect screen.contains(mark) }
}

test "a bed shows its name until it's picked, and a tree is bare out of season" {
  expect screen_after(Plan { ..open_yard(), beds: [bed("Kale", area(0, 0, 4, 2))] }, "")
    .contains(" +Kale +")
  expect not screen_after(Plan { ..open_yard(), beds: [bed("Kale", area(0, 0, 4, 2))] }, "\t")
    .contains("+Kale")
  expect not screen_after(full_yard(), "v" + "]".repeat(18)).contains("♣")
}

test "a trellis is drawn along its own side" {
  (side, expected): (Side, Str) = each(
    (:top, "###/.../..."),
    (:right, "..#/..#/..#"),
    (:bottom, ".../.../###"),
    (:left, "#../#../#.."),
  )

  screen = Screen.of(App.new(Plan { ..open_yard(), beds: [bed("B", area(0, 0, 3, 3), side)] }))
  rows = List.filled_by(3, y => {
    List.filled_by(3, x => Text(if screen.mark(x, y) == '#' { "#" } else { "." })).join("")
  })

  expect rows.join("/") == expected
}

// A name of one letter hides at most one cell's hours.
fn briefly_named(seed: u64) -> Plan {
  var garden = samples.random_yard(seed)
  for edit each in garden.beds { each.name = "B" }
  garden
}

test "each cell shows its own hours, and a bed's color says if they're enough" (
  seed: u64,
  day: Day?,
) {
  garden = briefly_named(seed)
  var state = App.new(garden)
  if day is some(shown) { (state.lens, state.day) = (:day, shown) }
  screen = Screen.of(state)

  year = calendar.sampled_days.map(each => (each, Daylight.of(garden, each)))
  for y in 0..garden.depth {
    for x in 0..garden.width {
      cell = Cell { x, y }
      planted = garden.beds.last_where(each => each.area.has(cell))
      glyph = screen.hours(x, y)
      is_built_on = planted is none and garden.obstacles.any(each => each.ground().has(cell))
      if is_built_on or glyph.char == 'B' { continue }

      season = planted?.season else garden.beds[0].season
      var steps = sun.steps_per_day
      for (sampled, daylight) in year {
        if day == sampled or (day is none and season.has(sampled.month)) {
          steps = min(steps, daylight.total(cell))
        }
      }

      expect glyph.char == digit(steps)
      if planted is some(found) {
        expect is_green(glyph.style.color) == (steps >= found.target)
      }
    }
  }
}

test "the map shows the hours of the season's worst day, and then of each day" {
  arctic = Plan { ..open_yard(), site: sun.Site { latitude: 6000, north: 0 } }
  expect screen_after(arctic, "").contains("worst day, Apr-Sep")
  expect screen_after(arctic, "").contains(" +".repeat(24))

  december = screen_after(arctic, "v" + "]".repeat(18))
  expect december.contains("Hours of sun on Dec 21") and december.contains(" 5".repeat(24))
}

test "a bed's cells show its own season, and the ground shows that of the last bed held" {
  winter = plan.Bed {
    ..bed("Leeks", area(0, 0, 3, 1)),
    season: calendar.Months { first: :nov, last: :feb },
  }

  garden = Plan { ..open_yard(), beds: [bed("Kale", area(0, 5, 3, 1)), winter] }
  expect screen_after(garden, "").contains(" 9 9 9 + +")
  expect screen_after(garden, "\t\t\r").contains("worst day, Nov-Feb")
  expect screen_after(garden, "\t\t\r").contains(" + + + 9 9")
}

test "the shadows are those of the day and the time that are shown" (
  seed: u64,
  day: Day,
  step: sun.Step,
) {
  garden = briefly_named(seed)
  screen = Screen.of(App { ..App.new(garden), lens: :shadows, day, step })
  for y in 0..garden.depth {
    for x in 0..garden.width {
      cell = Cell { x, y }
      glyph = screen.hours(x, y)
      if pick.standing_at(garden, cell) is some(:obstacle(_)) or glyph.char == 'B' { continue }

      is_lit = garden.site.ray(day, step) is some(ray)
        and not garden.solids(day.month).any(solid => solid.shadow(ray).covers(cell))
      expect glyph.char == if is_lit { ' ' } else { ':' }
    }
  }
}

test "a suggestion's number is drawn on the place that its key moves the bed to" {
  var state = App { ..lone_bed(60), is_zoomed_out: each(false, true) }
  state.garden.beds[0].area = area(4, 4, 3, 3)
  state.hold_next(1)
  state.search_for_places()
  searches.finish(edit state)
  expect state.suggestions().size == 3

  // The map is centered, so the places keep their distances from the first.
  spots = List.filled_by(3, index => {
    rows = glyphs(state).map(row => {
      row.find_where(glyph => {
        glyph.char == Char("123"[index]) and glyph.style == palette.suggestion.solid()
      })
    })

    row = rows.find_where(column => column is not none) else panic("a number is missing")
    (rows[row] else panic("it was just found"), row)
  })

  first = state.suggestions()[0].area
  for index, (column, row) in spots {
    state.take_suggestion(index)
    taken = state.garden.beds[0].area
    (right, down) = (taken.left - first.left, taken.top - first.top)
    if state.is_zoomed_out {
      expect column - spots[0].0 == right and (2 * (row - spots[0].1) - down).abs() <= 1
    } else {
      expect column - spots[0].0 == 2 * right and row - spots[0].1 == down
    }
  }
}

// The colors of the top halves of the screen's cells.
fn upper_colors(typed: Str) -> Set<Text> {
  garden = Plan { ..open_yard(), width: 50, depth: 38, obstacles: [house(area(46, 0, 4, 4), 9)] }
  runs = Display(App.new(garden), typed).frame.runs().flatten()
  Set.of(runs.filter(run => run.text.contains("▀")).map(run => "{run.style.color}"))
}

test "zooming out shows the far corner of a larger yard" {
  expect upper_colors("").is_empty()
  expect upper_colors("z").has("{palette.house.color()}")
}

test "the map scrolls to keep the cursor in sight, to the end of the world" {
  expect screen_after(Plan { ..open_yard(), width: 200 }, display.right.repeat(60)).contains("[]")
  expect screen_after(open_yard(), display.far_right.repeat(210) + display.right.repeat(9))
    .contains("[]")
}
