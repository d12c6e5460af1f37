// What each key does.
import extra/tui { Key }
import ./app { App }
import ./sun

// How many cells an arrow moves with Shift held.
const stride = 5

table direction(key: Key) -> (Int, Int)? {
  :left  => (-1, 0)
  :right => (1, 0)
  :up    => (0, -1)
  :down  => (0, 1)
  else   => none
}

pub fn press(edit state: App, key: Key, has_shift: Bool) {
  if direction(key) is some((right, down)) {
    cells = if has_shift { stride } else { 1 }
    return state.move(right * cells, down * cells)
  }

  match key {
    :char('v') => state.next_lens()
    :char('[') => state.change_day(-1)
    :char(']') => state.change_day(1)
    :char(',') => state.change_time(-1)
    :char('.') => state.change_time(1)
    :char('<') => state.change_time(-sun.steps_per_hour)
    :char('>') => state.change_time(sun.steps_per_hour)
    :char('p') => state.toggle_play()
    :char('q') => state.has_quit = true
    else => {}
  }
}

// The keys that are most useful now, in two rows.
pub fn hints(_state: App) -> [Str; 2] {
  ["arrows move", "v view  [ ] day  , . time  p play  q quit"]
}
