// Presses keys for the other tests, with no screen. display.tests has one.
import extra/tui { Key }
import ./app { App }
import ./keys
import ./plan { Plan }
import ./searches

// The key that a character stands for, and whether Shift is held.
table key_for(char: Char) -> (Key, Bool) {
  '←'    => (:left, false)
  '→'    => (:right, false)
  '↑'    => (:up, false)
  '↓'    => (:down, false)
  '⇒'    => (:right, true)
  '⇓'    => (:down, true)
  '\r'   => (:enter, false)
  '\t'   => (:tab, false)
  '⇤'    => (:tab, true)
  '⌦'    => (:delete, false)
  '\x1b' => (:escape, false)
  else   => (:char(char), false)
}

// With `ends_searches`, a search ends as soon as the key has been pressed.
pub fn type_keys(edit state: App, typed: Str, ends_searches: Bool = true) {
  for char in typed.chars {
    (key, has_shift) = key_for(char)
    keys.press(edit state, key, has_shift)
    if ends_searches { searches.finish(edit state) }
  }
}

pub fn after_keys(garden: Plan, typed: Str, ends_searches: Bool = true) -> App {
  var state = App.new(garden)
  type_keys(edit state, typed, ends_searches)
  state
}

// What the open form shows in its current row.
pub fn shown_value(state: App) -> Text {
  form = state.form else panic("no form is open")
  form.fields()[form.row].value(form.draft)
}
