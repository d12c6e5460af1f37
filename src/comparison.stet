// Takes the panel's place during a proposal, and lists each bed as it is now and as proposed.
import extra/tui { Frame, Style }
import ./app { App }
import ./bed_list { column_spacing, column_width }
import ./panel
import ./plan { Bed }
import ./proposal { Proposal }

const heading_rows = 1

// This many beds fit on a terminal of 24 rows, if each has its verdicts on a second row.
const max_two_row_beds = 8

// With more, each takes one row of four columns, and the map gives up the room.
fn is_wide(offer: Proposal) -> Bool { offer.own.beds.size > max_two_row_beds }

fn rows_per_bed(offer: Proposal) -> Int {
  if is_wide(offer) { 1 } else { 2 }
}

pub fn width(offer: Proposal) -> Size {
  if is_wide(offer) { 3 * column_spacing + column_width } else { panel.width }
}

// A bed turns about its middle.
fn change(before: Bed, after: Bed) -> Text {
  claim (result == "stays" or result == "built")
    == (after.area == before.area and after.trellis == before.trellis)

  moves = after.area.middle() != before.area.middle()
  turns = after.area.width() != before.area.width()
    or after.area.depth() != before.area.depth()
    or after.trellis != before.trellis
  match (moves, turns) {
    (true, true) => "moves, turns"
    (true, false) => "moves"
    (false, true) => "turns"
    (false, false) => if before.is_built { "built" } else { "stays" }
  }
}

// `state` is as it's shown. The compass is left out if the list needs its room.
pub fn draw(edit frame: Frame, state: App, offer: Proposal) {
  list_rows = heading_rows + rows_per_bed(offer) * offer.own.beds.size
  has_compass = panel.compass_rows + panel.spot_rows + list_rows <= frame.rows
  if has_compass { panel.compass(edit frame, state) }

  top = if has_compass { panel.compass_rows } else { 0 }
  panel.spot(edit frame, top, state)
  beds(edit frame, top + panel.spot_rows, state, offer)
}

fn beds(edit frame: Frame, heading: Int, state: App, offer: Proposal) {
  (count, top, height) = (offer.own.beds.size, heading + heading_rows, rows_per_bed(offer))
  room = (frame.rows - top) / height
  left = if is_wide(offer) { column_spacing } else { 0 }
  arrow = left + column_width

  title: Text = if count > room { "{count} beds" } else { "Beds" }
  frame.put(0, heading, title.pad_end(arrow - "now".size) + "now→proposed", Style { bold: true })

  picked = state.picked()
  for position, which in bed_list.in_sight(state, room) {
    (own, shown) = (offer.own.beds[which], offer.shown.beds[which])
    row = top + height * position
    bed_list.put_name(edit frame, row, own.bed, picked == :bed(which))
    fate: Text = if offer.is_kept(which) { "kept" } else { change(own.bed, shown.bed) }
    frame.put(width(offer) - column_width, row, fate, Style {})

    last_row = row + height - 1
    bed_list.put_verdict(edit frame, left, last_row, own.verdict)
    frame.put(arrow, last_row, "→", Style {})
    bed_list.put_verdict(edit frame, arrow + 1, last_row, shown.verdict)
  }
}
