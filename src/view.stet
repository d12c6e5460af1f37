// Lays out the screen.
import extra/term_ui as ui
import extra/tui { Run, Style }
import ./app { App }
import ./comparison
import ./dialogs
import ./keys
import ./map_view
import ./palette
import ./panel
import ./picture { Picture }
import ./status
import ./sun

const highlight = Style { color: :yellow, bold: true }

pub data Pictures {
  map: Picture = Picture.new(),
  panel: Picture = Picture.new(),
  status: Picture = Picture.new(),
}

// This runs several times for each key, so the sun is only worked out inside a canvas, which is
// painted once.
pub fn show(state: App, edit pictures: Pictures) {
  title_row(state)
  ui.row(gap: 1, () => {
    ui.canvas((edit frame) => pictures.map.paint(edit frame, state, map_view.draw))
    side_column(state, edit pictures.panel)
  })

  if state.notice.is_empty() {
    status_row(state, edit pictures.status)
  } else {
    notice_row(state.notice)
  }

  if not state.save_problem.is_empty() {
    ui.label("Not saved: {state.save_problem}", style: Style { color: :red, bold: true })
  }

  for line in keys.hints(state) { ui.label(line, style: Style { dim: true }) }
  if state.form is some(open) { dialogs.form(open) }
  if state.page is some(open) { dialogs.page(open) }
}

fn title_row(state: App) {
  ui.row(height: :fixed(1), () => {
    if state.is_searching() { ui.label("Searching… ", style: highlight, width: :fit) }
    if state.is_proposing() { ui.label("Proposal: ", style: highlight, width: :fit) }
    ui.label(title(state), style: Style { bold: true }, width: :fill)
    if state.lens is not :shadows { ui.styled_text(legend(), wraps: false, width: :fit) }
  })
}

fn title(state: App) -> Text {
  match state.lens {
    :season => "Hours of sun on each spot's worst day, {state.season().title()}"
    :day => "Hours of sun on {state.day.title()}"
    :shadows => {
      height = state.ray().map(ray => "{ray.elevation().to_fixed(0)}° high") else "down"
      "Shadows on {state.day.title()} at {sun.clock_time(state.step)} solar time. The sun is {height}."
    }
  }
}

fn legend() -> List<Run> {
  List.filled_by(11, hours => {
    steps = hours * sun.steps_per_hour
    Run { text: " {map_view.hours_mark(steps)}", style: palette.heat(steps).lettering(80) }
  })
}

fn side_column(state: App, edit kept: Picture) {
  if state.mode is :proposing(offer, _) {
    ui.canvas(
      width: :fixed(comparison.width(offer)),
      (edit frame) => comparison.draw(edit frame, state.as_shown(), offer),
    )
  } else {
    ui.canvas(width: :fixed(panel.width), (edit frame) => kept.paint(edit frame, state, panel.draw))
  }
}

fn status_row(state: App, edit kept: Picture) {
  ui.canvas(height: :fixed(1), (edit frame) => kept.paint(edit frame, state, status.draw))
}

fn notice_row(notice: Str) {
  ui.canvas(height: :fixed(1), (edit frame) => frame.put(0, 0, notice, highlight))
}
