import ../display { screen_after }
import ../keyboard { after_keys }
import ../samples { area, bed, open_yard }

fn three_seasons() -> Plan {
  Plan {
    ..open_yard(),
    beds: [
      bed("Kale", area(0, 0, 2, 1)),
      plan.Bed { ..bed("Peas", area(0, 1, 2, 1)), season: Months { first: :mar, last: :may } },
      plan.Bed { ..bed("Leeks", area(0, 2, 2, 1)), season: Months { first: :nov, last: :feb } },
    ],
  }
}

fn season_after(typed: Str) -> Text { after_keys(three_seasons(), typed).season().title() }

test "the map keeps the season of the last bed held, when another is removed or brought back" {
  expect season_after("\t\t\r↑x") == "Mar-May"
  expect season_after("\t\t\t\r↑↑x") == "Nov-Feb"
  expect season_after("\tx\t\tu") == "Nov-Feb"
}

test "once that bed is gone, the map has the first bed's season" {
  expect season_after("\t\tx") == "Apr-Sep"
  expect season_after("\tx\t\tx") == "Mar-May"
}

test "a new bed gives the map its season" { expect season_after("b\r\r\r\rJun\r\r\r\r") == "Jun" }

test "time skips the night, unless the night is all there is" {
  expect screen_after(open_yard(), "<<<<,,,,").contains("at 4:36")
  expect screen_after(open_yard(), "<<<<,,,,,").contains("at 19:24")

  antarctic = Plan { ..open_yard(), site: sun.Site { latitude: -8000, north: 0 } }
  screen = screen_after(antarctic, "..")
  expect screen.contains("The sun is down.") and screen.contains(" :".repeat(24))
}
