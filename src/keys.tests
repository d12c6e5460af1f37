// Which keys work during a search or a proposal. What each key does is tested in app/.
import ./keyboard { after_keys, type_keys }
import ./samples { with_beans }
import ./searches

test "keys that edit, undo, suggest or measure do nothing during the search or the proposal" {
  // There's a change to undo, and the cursor is on a bed.
  var state = after_keys(samples.kale_and_beans(), "n\ta", ends_searches: false)
  expect state.searching_for == :layout
  if each(false, true) {
    searches.finish(edit state)
    expect state.is_proposing()
  }

  before = copy state
  for key in "hftbexrs123a+=-ynNum ⌦".chars {
    type_keys(edit state, "{key}", ends_searches: false)
    expect state == before
  }

  if state.is_searching() { press(edit state, :enter, false) }
  expect state == before
}

test "the cursor and the view's keys work during the search and the proposal" {
  (garden, typed) = (samples.kale_and_beans(), "→↓v]][.>,<zp?→q")
  for state in [
    after_keys(garden, "a" + typed, ends_searches: false),
    after_keys(garden, "a" + typed),
  ] {
    expect state.is_arranging()
    expect App { ..state, mode: :pointing, searching_for: none } == after_keys(garden, typed)
  }
}

test "k does nothing without a proposal: on a bed, with it held, or during the search" {
  typed = each("", "\t", "a")
  before = after_keys(with_beans(), typed, ends_searches: false)
  expect before.picked() == :bed(0)
  expect after_keys(with_beans(), typed + "k", ends_searches: false) == before
}

test "only the view's keys work while s is searching, and Esc leaves everything as it was" {
  // There's a change to undo, and the bed is under the cursor, held or at a suggested place.
  before = after_keys(with_beans(), each("n", "n\t", "\ts2"))
  var state = copy before, expected = copy before
  type_keys(edit state, "shftbexrs123ak+=-ynNum v].zp←↓\t\r⌦", ends_searches: false)
  type_keys(edit expected, "v].zp")
  expect state == App { ..expected, searching_for: :places(0) }
  type_keys(edit state, "\x1b")
  expect state == expected
}
