// Takes the panel's place during a proposal, and lists each bed as it is now and as proposed.
import extra/tui { Frame, Style }
import ./app { App }
import ./panel
import ./plan { Bed }
import ./proposal { Proposal }
import ./verdict { Verdict }

// A name, a verdict and a change are each at most this wide.
const column_width = 12

// A bed takes two rows if they all fit on a terminal of 24. With more beds, each takes one longer
// row, and the map gives up the room.
fn is_wide(offer: Proposal) -> Bool { offer.own.beds.size > 8 }

pub fn width(offer: Proposal) -> Size {
  if is_wide(offer) { 4 * column_width + 3 } else { panel.width }
}

// A bed turns about its middle.
fn change(before: Bed, after: Bed) -> Text {
  claim (result == "stays" or result == "built")
    == (after.area == before.area and after.trellis == before.trellis)

  moves = after.area.middle() != before.area.middle()
  turns = after.area.width() != before.area.width()
    or after.area.depth() != before.area.depth()
    or after.trellis != before.trellis
  match (moves, turns) {
    (true, true) => "moves, turns"
    (true, false) => "moves"
    (false, true) => "turns"
    (false, false) => if before.is_built { "built" } else { "stays" }
  }
}

fn put_verdict(edit frame: Frame, left: Int, row: Int, judged: Verdict) {
  frame.put(
    left,
    row,
    panel.summary(judged).pad_start(column_width),
    panel.status_style(judged.status),
  )
}

// `state` is as it's shown. If the beds don't all fit, the list scrolls to the one at the cursor.
pub fn draw(edit frame: Frame, state: App, offer: Proposal) {
  count = offer.own.beds.size
  (height, left) = if is_wide(offer) { (1, column_width + 1) } else { (2, 0) }
  heading = if 8 + height * count <= frame.rows { 7 } else { 1 }
  if heading > 1 { panel.compass(edit frame, state) }
  panel.spot(edit frame, heading - 1, state)

  room = (frame.rows - heading - 1) / height
  title: Text = if count > room { "{count} beds" } else { "Beds" }
  frame.put(0, heading, title.pad_end(left + 9) + "now→proposed", Style { bold: true })

  picked = if state.picked() is some(:bed(which)) { which } else { -1 }
  first = max(picked + 1 - room, 0)
  for which in first..min(count, first + room) {
    (now, proposed) = (offer.own.beds[which], offer.shown.beds[which])
    row = heading + 1 + height * (which - first)
    frame.put(0, row, panel.listed_name(now.bed), Style { reverse: which == picked })
    fate: Text = if offer.is_kept(which) { "kept" } else { change(now.bed, proposed.bed) }
    frame.put(width(offer) - column_width, row, fate, Style {})

    last_row = row + height - 1
    put_verdict(edit frame, left, last_row, now.verdict)
    frame.put(left + column_width, last_row, "→", Style {})
    put_verdict(edit frame, left + column_width + 1, last_row, proposed.verdict)
  }
}
