// Lays out the screen.
import extra/term_ui as ui
import extra/tui { Event, Run, Style }
import ./app { App }
import ./comparison
import ./dialogs
import ./keys
import ./map_view
import ./palette
import ./panel
import ./picture { Picture }
import ./status
import ./sun

// How long each time step is shown while the shadows move.
const step_time = 80ms

pub data Pictures {
  map: Picture = Picture.new(),
  panel: Picture = Picture.new(),
  status: Picture = Picture.new(),
}

// Some terminals send Ctrl-H for Backspace.
fn with_one_backspace(event: Event) -> Event {
  if event is :key(:char('h'), :ctrl) { :key(:backspace, :plain) } else { event }
}

// This runs several times for each key, so the sun is only worked out inside a canvas, which is
// painted once. Any key but an arrow counts as slow, since it may take seconds in a large yard.
pub fn show(edit state: App, edit pictures: Pictures, before_slow_key: fn(edit App)) {
  ui.intercept_keys(event => {
    if event is :paste(text) {
      keys.paste(edit state, text)
      return true
    }

    :key(key, mods) = with_one_backspace(event) else return false
    if mods.has_ctrl or keys.is_for_page(state, key) { return false }
    if not keys.is_arrow(key) { before_slow_key(edit state) }
    keys.press(edit state, key, mods.has_shift)
    if state.has_quit { ui.quit() }
    true
  })

  if state.is_playing and ui.every("play", step_time) { state.change_time(1) }

  ui.row(height: :fixed(1), () => {
    if state.is_searching() or state.is_proposing() {
      banner = if state.is_proposing() { "Proposal:" } else { "Searching…" }
      ui.label("{banner} ", style: Style { color: :yellow, bold: true }, width: :fit)
    }

    ui.label(title(state), style: Style { bold: true }, width: :fill)
    if state.lens is not :shadows { ui.styled_text(legend(), wraps: false, width: :fit) }
  })

  ui.row(gap: 1, () => {
    ui.canvas((edit frame) => pictures.map.paint(edit frame, state, map_view.draw))
    if state.mode is :proposing(offer, _) {
      ui.canvas(
        width: :fixed(comparison.width(offer)),
        (edit frame) => comparison.draw(edit frame, state.as_shown(), offer),
      )
    } else {
      ui.canvas(
        width: :fixed(panel.width),
        (edit frame) => pictures.panel.paint(edit frame, state, panel.draw),
      )
    }
  })

  ui.canvas(height: :fixed(1), (edit frame) => {
    // A notice isn't part of a picture's scene.
    if state.notice.is_empty() {
      pictures.status.paint(edit frame, state, status.draw)
    } else {
      status.draw(edit frame, state)
    }
  })

  if not state.save_problem.is_empty() {
    ui.label("Not saved: {state.save_problem}", style: Style { color: :red, bold: true })
  }

  for line in keys.hints(state) { ui.label(line, style: Style { dim: true }) }
  if state.form is some(open) { dialogs.form(open) }
  if state.page is some(open) { dialogs.page(open) }
}

fn title(state: App) -> Text {
  match state.lens {
    :season => "Hours of sun on each spot's worst day, {state.season().title()}"
    :day => "Hours of sun on {state.day.title()}"
    :shadows => {
      height = state.ray().map(ray => "{ray.elevation().to_fixed(0)}° high") else "down"
      "Shadows on {state.day.title()} at {sun.clock_time(state.step)} solar time. The sun is {height}."
    }
  }
}

fn legend() -> List<Run> {
  List.filled_by(11, hours => {
    steps = hours * sun.steps_per_hour
    Run { text: " {map_view.hours_mark(steps)}", style: palette.heat(steps).lettering(80) }
  })
}
