// Passes the terminal's keys, pastes and ticks to the state.
import extra/term_ui as ui
import extra/tui { Event }
import ./app { App }
import ./keys

// How long each time step is shown while the shadows move.
const step_time = 80ms

// Some terminals send Ctrl-H for Backspace.
fn with_one_backspace(event: Event) -> Event {
  if event is :key(:char('h'), :ctrl) { :key(:backspace, :plain) } else { event }
}

// Returns false to leave the event to term_ui, which handles Ctrl's keys and scrolls a page.
fn on_event(edit state: App, event: Event, before_slow_key: fn(edit App)) -> Bool {
  if event is :paste(text) {
    keys.paste(edit state, text)
    return true
  }

  :key(key, mods) = with_one_backspace(event) else return false
  if mods.has_ctrl or keys.is_for_page(state, key) { return false }
  if not keys.is_arrow(key) { before_slow_key(edit state) }
  keys.press(edit state, key, mods.has_shift)
  if state.has_quit { ui.quit() }
  true
}

// Any key but an arrow counts as slow, since it may take seconds in a large yard.
pub fn handle(edit state: App, before_slow_key: fn(edit App)) {
  ui.intercept_keys(event => on_event(edit state, event, before_slow_key))
  if state.is_playing and ui.every("play", step_time) { state.change_time(1) }
}
