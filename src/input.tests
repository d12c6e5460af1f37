import ./display { Display, down, far_right, left, right, screen_after, up }
import ./plan { Plan }
import ./samples { area, full_yard, house, open_yard }

// The smallest screen is the quickest to draw.
fn state_after(typed: Str, ends_searches: Bool = true) -> App {
  Display(App.new(full_yard()), typed, (1, 1), ends_searches).state
}

// As a terminal sends it.
fn pasted(text: Str) -> Text { "\x1b[200~{text}\x1b[201~" }

test "a latitude can be pasted from an online map" {
  expect screen_after(open_yard(), "y" + pasted("51.5074\n") + "\r".repeat(6)).contains("51.51° N")
}

// Each key that's typed draws the screen, so long text is only pasted, in the next test.
type Short = Text where it.size <= 12

test "in any row of any form, pasting some text does what typing it does" (row: u8, text: Short) {
  set_time_limit(120s)
  plain = text.chars.filter(char => not char.is_unsafe_to_print()).map(char => "{char}").join("")
  form = each("y", "\te", "\t\te", "\t\t\t\te") + down.repeat(row % 9) + "1"
  expect state_after(form + pasted(plain)) == state_after(form + plain)
}

test "a long paste is kept whole" {
  long = "a".repeat(5004)
  expect state_after("\te" + pasted(long)).form?.typed == long
}

test "pasted lines aren't run together, and don't press any keys" {
  expect screen_after(open_yard(), "y" + pasted("1\r5") + "\r").contains("Type degrees up to 90")
  expect state_after("\t" + pasted("xq\r")) == state_after("\t")
}

const any_keys: List<Text> =
  "a k h f t b e x r s 1 2 u y n v z m ? p [ > + - 0 7 600 top jun".words().map(word => Text(word))
    + ["\r", "\r", "\r\r\r\r\r\r\r", "\t", "\x1b\x1b", "\x7f", left, right, up, far_right, down]

type Choices = List<u8> where it.size <= 25

// Returns the state after these keys, having drawn the screen after each.
fn after_any_keys(garden: Plan, choices: [u8]) -> App {
  var screen = Display(App.new(garden), "", (40, 16))
  for choice in choices {
    // A search lasts for a key or two.
    screen.ends_searches = screen.state.is_searching() and choice % 3 != 0
    screen.press(any_keys[choice % any_keys.size])
  }

  screen.state
}

test "whatever is pressed, the screen is drawn and undo leads back to the start" (
  seed: u64,
  choices: Choices,
) {
  garden = samples.random_yard(seed)
  var state = after_any_keys(garden, choices)
  while not state.past.is_empty() { state.undo() }
  expect state.garden == garden
}

test "whatever was pressed before, Ctrl-H does just what the other Backspace does" (
  choices: Choices,
  ends_searches: Bool,
) {
  set_time_limit(120s)
  start = each("", "e", "\t", "h", "?", "a", "y5", "\tePeas", "\t\te5", "\t\t\t\te5", "b\r5")
  typed = start + choices.first_items(3).map(choice => any_keys[choice % any_keys.size]).join("")
  expect state_after(typed + "\x08", ends_searches) == state_after(typed + "\x7f", ends_searches)
}

test "a shadow swings from the west to the east as the day plays" {
  garden = Plan { ..open_yard(), obstacles: [house(area(11, 3, 2, 2), 6)] }
  var screen = Display(App.new(garden), "p")
  morning = screen.text()
  expect morning.contains("Jun 21 at 9:00 solar time. The sun is 49° high.")
  expect morning.contains(" : :░░░░   ") and morning.contains("☼")

  for _ in 0..60 { screen.wait(step_time) }
  screen.press("p")
  screen.wait(1s)
  afternoon = screen.text()
  expect afternoon.contains("at 15:00") and afternoon.contains("   ░░░░ : :")
}
