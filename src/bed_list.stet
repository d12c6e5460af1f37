// What the panel's list of beds and a proposal's have in common.
import extra/tui { Frame, Style, truncate }
import ./app { App }
import ./plan { Bed }
import ./sun
import ./verdict { Status, Verdict }

// The longest verdict just fits in a column, and a name is cut to fit.
pub const column_width = "24.0 h sunny".size

// From the start of one column to the start of the next.
pub const column_spacing = column_width + 1

pub const built_mark = "■"

// The beds to list, if there's room for this many. The list scrolls to the one that's picked.
pub fn in_sight(state: App, room: Int) -> List<Size> {
  if room <= 0 { return [] }
  first = if state.picked() is some(:bed(picked)) { max(picked + 1 - room, 0) } else { 0 }
  List.filled_by(min(state.garden.beds.size, room), row => first + row)
}

pub fn put_name(edit frame: Frame, row: Int, bed: Bed, is_picked: Bool) {
  name = truncate(if bed.is_built { "{built_mark} {bed.name}" } else { bed.name }, column_width)
  frame.put(0, row, name, Style { reverse: is_picked })
}

pub fn status_style(status: Status) -> Style {
  Style { color: if status is :sunny { :green } else { :red } }
}

fn summary(judged: Verdict) -> Text {
  match judged.status {
    :sunny => "{sun.hours(judged.dimmest.steps)} sunny"
    :too_shady => "{sun.hours(judged.dimmest.steps)} shady"
    :misplaced(_) => "won't fit"
  }
}

// It's at the right of the column that starts at `left`.
pub fn put_verdict(edit frame: Frame, left: Int, row: Int, judged: Verdict) {
  frame.put(left, row, summary(judged).pad_start(column_width), status_style(judged.status))
}
