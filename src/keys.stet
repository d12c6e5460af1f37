// What each key does.
import extra/tui { Key }
import ./app { App }
import ./search { Goal }
import ./sun

// How many cells an arrow moves with Shift held.
const stride = 5

table direction(key: Key) -> (Int, Int)? {
  :left  => (-1, 0)
  :right => (1, 0)
  :up    => (0, -1)
  :down  => (0, 1)
  else   => none
}

pub fn is_arrow(key: Key) -> Bool { direction(key) is not none }

// The cells that an arrow goes right and down.
fn movement(key: Key, has_shift: Bool) -> (Int, Int)? {
  (right, down) = try direction(key)
  cells = if has_shift { stride } else { 1 }
  (right * cells, down * cells)
}

const north_step = 5
const height_step = 50  // half a cell

// The keys that scroll a page, which the page's widget handles.
pub fn is_for_page(state: App, key: Key) -> Bool {
  state.page is not none and key is :up | :down | :page_up | :page_down | :home | :end
}

pub fn press(edit state: App, key: Key, has_shift: Bool) {
  // Nothing but Enter on a proposal changes the plan while the beds are being arranged.
  claim if (old state).is_arranging()
      and (old state).form is none
      and not (key is :enter and (old state).is_proposing()) {
    state.garden == (old state).garden and state.past == (old state).past and state.form is none
  }

  // No key changes the plan, or what's held, during a search.
  claim if (old state).is_searching() and (old state).form is none {
    state.garden == (old state).garden
      and state.past == (old state).past
      and state.mode == (old state).mode
      and state.form is none
  }

  // The notice is kept, since a search may have ended behind the page.
  if state.page is not none {
    state.page = none
    return
  }

  state.notice.clear()
  if state.form is not none {
    in_form(edit state, key, has_shift)
  } else if state.is_searching() {
    in_search(edit state, key, has_shift)
  } else if state.is_proposing() {
    in_proposal(edit state, key, has_shift)
  } else {
    on_map(edit state, key, has_shift)
  }
}

// Only a form takes pasted text. A line break becomes a space, so two lines can't make one number.
pub fn paste(edit state: App, text: Str) {
  edit form = state.form else return
  for char in text.chars {
    form.type_char(if char is '\r' | '\n' | '\t' { ' ' } else { char })
  }
}

fn in_form(edit state: App, key: Key, has_shift: Bool) {
  edit form = state.form else panic("a form is open")
  match key {
    :char(char) => form.type_char(char)
    :backspace => form.erase()
    :up => form.move(-1)
    :down => form.move(1)
    :tab => form.move(if has_shift { -1 } else { 1 })
    :enter => if form.enter() { state.finish_form() }
    :escape => state.form = none
    else => {}
  }
}

fn on_map(edit state: App, key: Key, has_shift: Bool) {
  if movement(key, has_shift) is some((right, down)) { return state.move(right, down) }

  if state.mode is :drawing(_, _) {
    if key is :enter | :char(' ') { state.finish_drawing() }
    if key is :escape { state.let_go() }
    return
  }

  match key {
    :enter | :char(' ') => state.toggle_hold()
    :escape => state.let_go()
    :tab => state.hold_next(if has_shift { -1 } else { 1 })
    :char('s') => state.search_for_places()
    :char(digit) if digit is '1'..='9' => state.take_suggestion(Int(digit) - Int('1'))
    :char('a') => state.search_for_layout()
    :char('r') => state.turn_picked()
    :char('h') => state.start_drawing(:house)
    :char('f') => state.start_drawing(:fence)
    :char('t') => state.start_drawing(:tree)
    :char('b') => state.start_drawing(:bed)
    :char('x') | :delete => state.remove_picked()
    :char('+') | :char('=') => state.raise_picked(height_step)
    :char('-') => state.raise_picked(-height_step)
    :char('y') => state.open_form(:yard)
    :char('e') => state.edit_picked()
    :char('n') => state.turn_north(north_step)
    :char('N') => state.turn_north(-north_step)
    :char('u') => state.undo()
    :char('m') => state.show_measurements()
    else => look(edit state, key)
  }
}

// A search for places is about the bed at the cursor, so there the cursor stays put.
fn in_search(edit state: App, key: Key, has_shift: Bool) {
  if key is :escape {
    state.stop_search()
  } else if state.searching_for == :layout {
    look_around(edit state, key, has_shift)
  } else {
    look(edit state, key)
  }
}

fn in_proposal(edit state: App, key: Key, has_shift: Bool) {
  match key {
    :enter => state.take_proposal()
    :escape => state.let_go()
    :tab => state.visit_next_proposed_bed(if has_shift { -1 } else { 1 })
    :char('k') => state.keep_picked()
    else => look_around(edit state, key, has_shift)
  }
}

// Adds the keys that move just the cursor to those of `look`.
fn look_around(edit state: App, key: Key, has_shift: Bool) {
  if movement(key, has_shift) is some((right, down)) {
    state.move_cursor(right, down)
  } else if key is :tab {
    state.visit_next_bed(if has_shift { -1 } else { 1 })
  } else {
    look(edit state, key)
  }
}

// The keys that leave the plan alone, and so work even during a search or a proposal.
fn look(edit state: App, key: Key) {
  match key {
    :char('v') => state.next_lens()
    :char('[') => state.change_day(-1)
    :char(']') => state.change_day(1)
    :char(',') => state.change_time(-1)
    :char('.') => state.change_time(1)
    :char('<') => state.change_time(-sun.steps_per_hour)
    :char('>') => state.change_time(sun.steps_per_hour)
    :char('p') => state.toggle_play()
    :char('z') => state.is_zoomed_out = not state.is_zoomed_out
    :char('?') => state.page = :help
    :char('q') => state.has_quit = true
    else => {}
  }
}

// The keys that are most useful now, in two rows.
pub fn hints(state: App) -> [Text; 2] {
  if state.page is not none { return ["↑ ↓ scroll. Any other key closes this.", ""] }
  if state.form is not none {
    return [
      "Type to replace a value. Enter goes on, and saves after the last.",
      "↑ ↓ other values  Esc cancel",
    ]
  }

  if state.searching_for is some(goal) { return search_hints(goal) }

  match state.mode {
    :holding(_) if not state.suggestions().is_empty() => [
      "Press a place's number to move the bed there. Enter puts it down.",
      "Arrows slide it  u undo  v view  q quit",
    ]
    :pointing => [
      "Draw: h house  f fence  t tree  b bed   Enter or Tab pick up  e edit  u undo",
      "a arrange  y yard  v view  z zoom  [ ] day  p play  m measure  ? help  q quit",
    ]
    :holding(_) => [
      "Arrows slide it  Enter put down  Tab next  s suggest  r turn  + - height",
      "e edit  x remove  a arrange  u undo  v view  m measurements  ? help  q quit",
    ]
    :proposing(offer, _) if offer.flaw() is some(flaw) => [
      "This can't be taken: {flaw.title()}.",
      "k keep  Esc drop  Tab next bed  v view  z zoom  [ ] day  p play  ? help  q quit",
    ]
    :proposing(_, _) => [
      "Enter takes this proposal, and Esc drops it. k keeps a bed where you have it.",
      "Tab next bed  v view  z zoom  [ ] day  p play  ? help  q quit",
    ]
    :drawing(:tree, _) => [
      "Move from the trunk to the edge of the crown, and press Enter.",
      "Shift+arrows go 5 cells  Esc cancel",
    ]
    :drawing(_, _) => [
      "Move to its far corner or end, and press Enter.",
      "Shift+arrows go 5 cells  Esc cancel",
    ]
  }
}

fn search_hints(goal: Goal) -> [Text; 2] {
  match goal {
    :layout => [
      "Searching for a better layout of the unbuilt beds. Esc stops.",
      "Tab next bed  v view  z zoom  [ ] day  p play  ? help  q quit",
    ]
    :places(_) => [
      "Searching for bright places for this bed. Esc stops.",
      "v view  z zoom  [ ] day  p play  ? help  q quit",
    ]
  }
}

pub const help = """
  Draw what casts shade, on both sides of your fence. Then draw a bed, and slide it around. Each cell shows its whole hours of sun, or + for 10 and up. A bed is sunny only if its dimmest cell meets its target on every sampled day of its season. Its cells are red where they fall short.

  arrows    Move the cursor, or what you hold. With Shift, by 5 cells.
  h f t b   Draw a house, a fence, a tree (♣) or a bed.
  Enter     Pick up what's under the cursor, or put it down.
  Tab       Pick up the next thing.
  e         Edit its size, height, months, target, trellis (#) or built.
  r x       Turn it, or remove it.
  + -       Make it taller or shorter. For a bed, that's its trellis.
  s         Suggest bright places for a bed. 1, 2 or 3 moves it there.
  a         Arrange all the unbuilt beds. Enter accepts, Esc cancels.
  k         In a proposal, keep a bed where you have it, or let it move.
  u         Undo.
  y         Set the yard's latitude, north, units, size and fence.
  n N       Turn north by 5°, one way or the other.
  v         View the season's worst day, one day's total, or shadows.
  [ ]       Go to the sampled day before or after.
  , . < >   Move the shadows by 6 minutes, or by an hour.
  p         Play or pause the shadows.
  z         Zoom out to see more of a large yard, or back in.
  m         Show each bed's measurements from the fence.
  q         Quit, and print the measurements. Changes are saved as you go.
  """
