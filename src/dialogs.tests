import ./display { down, left, screen_after, up }
import ./samples { full_yard, open_yard }

test "the yard's form sets the latitude, north, units, size and fence" {
  screen = screen_after(open_yard(), "y34 S\rright\rm\r6\r4.5\r1.8\r")
  for text in ["34° S", "North at 90°", "6 m × 4.5 m", "Oct-Mar", "══"] {
    expect screen.contains(text)
  }
}

test "a value that's refused keeps the form on its row, and says why" {
  expect screen_after(open_yard(), "y95\r").contains("Type degrees up to 90")
  expect screen_after(open_yard(), "y95\r555\x7f\r\r\r\r\r\r").contains("55° N")
}

test "Esc drops a form's changes, and u takes back one that was saved" {
  expect screen_after(open_yard(), "y55\r\x1b").contains("40° N")
  expect screen_after(open_yard(), "nnNNN").contains("North at 355°")
  expect screen_after(open_yard(), "nnu").contains("North at 5°")
  expect screen_after(open_yard(), "nuu").contains("There's nothing to undo.")
}

test "e opens the form of what's under the cursor" {
  expect screen_after(full_yard(), "e").contains("Move the cursor onto something first.")
  typed = up.repeat(5) + left.repeat(6) + "ePeas\r\r\r\r\rbottom\r\r\r\r"
  expect screen_after(full_yard(), typed).contains("Peas: too shady.")
}

test "m shows the measurements until the next key, which does nothing else" {
  expect screen_after(full_yard(), "m").contains("is 16 ft from Fence.")
  expect screen_after(full_yard(), "mv") == screen_after(full_yard(), "")
}

test "the help scrolls" {
  expect not screen_after(open_yard(), "?").contains("Quit")
  expect screen_after(open_yard(), "?" + down.repeat(12)).contains("Quit")
}
