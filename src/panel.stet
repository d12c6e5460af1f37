// The column beside the map: a compass, the spot under the cursor, and the beds' verdicts.
import extra/tui { Frame, Style, truncate }
import ./app { App }
import ./bed_list { built_mark, column_spacing, column_width }
import ./calendar { Day, Month }
import ./light { Daylight }
import ./palette
import ./sun
import ./verdict { judge }

// A bed's name and its verdict.
pub const width = column_spacing + column_width

// The rows that each part takes. The compass and the chart have a blank one below them.
pub const compass_rows = 6
pub const spot_rows = 1
const chart_rows = 4

const plain = Style {}
const faint = Style { dim: true }
const strong = Style { bold: true }

pub fn draw(edit frame: Frame, state: App) {
  compass(edit frame, state)
  spot(edit frame, compass_rows, state)
  year_chart(edit frame, compass_rows + spot_rows, state)
  beds(edit frame, compass_rows + spot_rows + chart_rows, state)
}

// The compass's radius. It looks round, since a row is about as tall as two columns are wide.
const radius_rows = 2
const radius_columns = 2 * radius_rows

// Where the text beside the compass starts.
const caption_left = 11

// `offset` is from -1 at one end to 1 at the other.
fn along_diameter(radius: u8, offset: F64) -> Int {
  (F64(radius) + F64(radius) * offset).round().to_int_clamped(0, 2 * radius)
}

// Puts a mark on the compass's rim, at an angle in degrees from the top of the map.
fn put_on_rim(edit frame: Frame, degrees: F64, mark: Str, style: Style) {
  column = along_diameter(radius_columns, degrees.to_radians().sin())
  row = along_diameter(radius_rows, -degrees.to_radians().cos())
  frame.put(column, row, mark, style)
}

pub fn compass(edit frame: Frame, state: App) {
  garden = state.garden
  for quarter, letter in ["N", "E", "S", "W"] {
    style = if quarter == 0 { Style { color: :red, bold: true } } else { faint }
    put_on_rim(edit frame, F64(garden.site.north + 90 * quarter), letter, style)
  }

  frame.put(radius_columns, radius_rows, "+", faint)
  if state.lens is :shadows and state.ray() is some(ray) {
    toward_sun = F64(ray.right).atan2(F64(-ray.down)).to_degrees()
    put_on_rim(edit frame, toward_sun, "☼", Style { color: :yellow, bold: true })
  }

  frame.put(caption_left, 1, garden.site.latitude_title(), plain)
  frame.put(caption_left, 2, "North at {garden.site.north}°", plain)
  frame.put(
    caption_left,
    3,
    "{garden.units.length(garden.width)} × {garden.units.length(garden.depth)}",
    plain,
  )
}

const bars = [" ", "▁", "▂", "▃", "▄", "▅", "▆", "▇", "█"]

// Two rows of bars show up to 16 hours.
fn year_chart(edit frame: Frame, top: Int, state: App) {
  for month in Month.all {
    steps = Daylight.of(state.garden, Day { month, part: :middle }).total(state.cursor)
    hours = steps / sun.steps_per_hour
    style = Style { color: palette.heat(steps).toward(palette.white, 10).color() }
    column = 2 * Int(month)
    frame.put(column, top, bars[(hours - 8).clamp(0, 8)].repeat(2), style)
    frame.put(column, top + 1, bars[min(hours, 8)].repeat(2), style)
    is_shown = state.days().any(day => day.month == month)
    frame.put(column, top + 2, month.title[..1], if is_shown { strong } else { faint })
  }
}

pub fn spot(edit frame: Frame, top: Int, state: App) {
  totals = state.days().map(day => (day, Daylight.of(state.garden, day).total(state.cursor)))
  (day, steps) = totals.min_by(each => each.1) else panic("some day is shown")
  frame.put(0, top, "Here: {sun.hours(steps)} on {day.title()}", strong)
}

fn beds(edit frame: Frame, heading: Int, state: App) {
  garden = state.garden
  (count, top) = (garden.beds.size, heading + 1)
  room = frame.rows - top
  frame.put(0, heading, if count > room { "Beds ({count} in all)" } else { "Beds" }, strong)
  if garden.beds.any(bed => bed.is_built) {
    legend = "{built_mark} built"
    frame.put(width - tui.display_width(legend), heading, legend, faint)
  }

  if count == 0 { frame.put(0, top, "None yet", faint) }
  picked = state.picked()
  for row, which in bed_list.in_sight(state, room) {
    bed_list.put_name(edit frame, top + row, garden.beds[which], picked == :bed(which))
    bed_list.put_verdict(edit frame, column_spacing, top + row, judge(garden, which))
  }
}
