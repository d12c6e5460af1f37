// The column beside the map: a compass, the spot under the cursor, and the beds' verdicts.
import extra/tui { Frame, Style, truncate }
import ./app { App }
import ./calendar { Day, Month }
import ./light { Daylight }
import ./palette
import ./plan { Bed, Plan }
import ./sun
import ./verdict { Status, Verdict, judge }

pub const width = 25

const plain = Style {}
const faint = Style { dim: true }
const strong = Style { bold: true }

pub fn draw(edit frame: Frame, state: App) {
  compass(edit frame, state)
  spot(edit frame, 6, state)
  year_chart(edit frame, 7, state)
  beds(edit frame, 12, state)
}

// Puts a mark on the compass's rim, at an angle in degrees from the top of the map.
fn put_on_rim(edit frame: Frame, degrees: F64, mark: Str, style: Style) {
  column = (4.0 + 4.0 * degrees.to_radians().sin()).round().to_int_clamped(0, 8)
  row = (2.0 - 2.0 * degrees.to_radians().cos()).round().to_int_clamped(0, 4)
  frame.put(column, row, mark, style)
}

pub fn compass(edit frame: Frame, state: App) {
  garden = state.garden
  for quarter, letter in ["N", "E", "S", "W"] {
    style = if quarter == 0 { Style { color: :red, bold: true } } else { faint }
    put_on_rim(edit frame, F64(garden.site.north + 90 * quarter), letter, style)
  }

  frame.put(4, 2, "+", faint)
  if state.lens is :shadows and state.ray() is some(ray) {
    toward_sun = F64(ray.right).atan2(F64(-ray.down)).to_degrees()
    put_on_rim(edit frame, toward_sun, "☼", Style { color: :yellow, bold: true })
  }

  frame.put(11, 1, garden.site.latitude_title(), plain)
  frame.put(11, 2, "North at {garden.site.north}°", plain)
  frame.put(
    11,
    3,
    "{garden.units.length(garden.width)} × {garden.units.length(garden.depth)}",
    plain,
  )
}

const bars = [" ", "▁", "▂", "▃", "▄", "▅", "▆", "▇", "█"]

// Two rows of bars show up to 16 hours.
fn year_chart(edit frame: Frame, top: Int, state: App) {
  for month in Month.all {
    steps = Daylight.of(state.garden, Day { month, part: :middle }).total(state.cursor)
    hours = steps / sun.steps_per_hour
    style = Style { color: palette.heat(steps).toward(palette.white, 10).color() }
    column = 2 * Int(month)
    frame.put(column, top, bars[(hours - 8).clamp(0, 8)].repeat(2), style)
    frame.put(column, top + 1, bars[min(hours, 8)].repeat(2), style)
    is_shown = state.days().any(day => day.month == month)
    frame.put(column, top + 2, month.title[..1], if is_shown { strong } else { faint })
  }
}

pub fn spot(edit frame: Frame, top: Int, state: App) {
  totals = state.days().map(day => (day, Daylight.of(state.garden, day).total(state.cursor)))
  (day, steps) = totals.min_by(each => each.1) else panic("some day is shown")
  frame.put(0, top, "Here: {sun.hours(steps)} on {day.title()}", strong)
}

pub fn status_style(status: Status) -> Style {
  Style { color: if status is :sunny { :green } else { :red } }
}

const built_mark = "■"

pub fn listed_name(bed: Bed) -> Text {
  truncate(if bed.is_built { "{built_mark} {bed.name}" } else { bed.name }, width - 13)
}

pub fn summary(judged: Verdict) -> Text {
  match judged.status {
    :sunny => "{sun.hours(judged.dimmest.steps)} sunny"
    :too_shady => "{sun.hours(judged.dimmest.steps)} shady"
    :misplaced(_) => "won't fit"
  }
}

fn bed_row(edit frame: Frame, row: Int, garden: Plan, which: Size, is_picked: Bool) {
  judged = judge(garden, which)
  text = summary(judged)
  frame.put(0, row, listed_name(garden.beds[which]), Style { reverse: is_picked })
  frame.put(width - text.size, row, text, status_style(judged.status))
}

// If they don't all fit, the list scrolls to the one that's picked.
fn beds(edit frame: Frame, top: Int, state: App) {
  count = state.garden.beds.size
  room = frame.rows - top
  picked = if state.picked() is some(:bed(which)) { which } else { -1 }
  first = max(picked + 1 - room, 0)
  frame.put(0, top - 1, if count > room { "Beds ({count} in all)" } else { "Beds" }, strong)
  if state.garden.beds.any(bed => bed.is_built) {
    frame.put(width - 7, top - 1, "{built_mark} built", faint)
  }

  if count == 0 { frame.put(0, top, "None yet", faint) }
  for which in first..min(count, first + room) {
    bed_row(edit frame, top + which - first, state.garden, which, which == picked)
  }
}
