import ../keyboard { after_keys, type_keys }
import ../samples { area, bed, behind_the_house, open_yard, with_beans }
import ../searches

test "a suggestion's number moves the bed there" {
  expect after_keys(behind_the_house(), "\ts").garden == behind_the_house()
  expect after_keys(behind_the_house(), "\ts12").garden.beds[0].area == area(2, 2, 6, 4)
  expect after_keys(behind_the_house(), "\ts12u").garden == behind_the_house()
  expect after_keys(behind_the_house(), "\ts4").garden == behind_the_house()
}

test "going from one suggestion to another doesn't take a bed's sun away again" {
  beds = [bed("Beans", area(0, 9, 12, 2), trellis: :top), bed("Kale", area(4, 6, 4, 2))]
  garden = Plan { ..open_yard(), width: 12, depth: 12, beds }
  expect verdict.judge(after_keys(garden, "\ts2").garden, 1).status is :sunny
  expect verdict.judge(after_keys(garden, "\ts21").garden, 1).status is :sunny
}

test "s says why it has nothing to suggest" {
  expect after_keys(behind_the_house(), "s").notice.starts_with("Pick up a bed")
  expect after_keys(Plan { ..behind_the_house(), width: 5 }, "\ts").notice
    .starts_with("No place has room")
}

test "a bed that has no place as it's turned has three after r" {
  garden = samples.yard_at_42(6, 30, [samples.may_bed("Kale", 0, 10, 6)])
  expect after_keys(garden, "\ts").notice
    == "No place has room for it and a path, without shading another bed."

  offered = after_keys(garden, "\tsrs").suggestions()
  expect offered.map(place => (place.area.left, place.area.top)) == [(2, 8), (2, 0), (2, 16)]
  expect offered.all(place => place.verdict.status is :sunny and place.verdict.dimmest.steps == 117)
}

test "suggestions don't outlast the plan that they were made for" {
  expect after_keys(behind_the_house(), "\ts" + each("n", "r", "→", "x", "\t", "e\r9\r\r\r\r\r\r"))
    .suggestions()
    .is_empty()
}

// Each is a whole action, so that a few of them get through forms and drawings.
const actions: List<Text> = "s 1 2 n r + - x u v ← ↓ \x1b".split(' ').map(key => Text(key))
  + ["\t", "\r", "y10\r\r\r\r\r\r", "y↑9\r", "e↑↑↑9\r\r\r", "h→\r\r\r\r\r"]

fn june_bed(name: Str, place: grid.Area) -> plan.Bed {
  plan.Bed { ..bed(name, place, trellis: :bottom), season: Months { first: :jun, last: :jun } }
}

test "whatever is pressed, the suggestions on show are true of the plan as it is now" {
  garden = Plan {
    ..open_yard(),
    width: 8,
    depth: 5,
    obstacles: [samples.house(area(0, 5, 4, 2), 4)],
    beds: [june_bed("Beans", area(0, 0, 2, 1)), june_bed("Peas", area(6, 4, 2, 1))],
  }

  first = each(0..actions.size)
  for second in actions {
    state = after_keys(garden, "\tn+s" + actions[first] + second)
    for suggestion in state.suggestions() {
      some(:bed(which)) = state.held() else panic("no bed is held")
      var taken = copy state.garden
      taken.beds[which].area = suggestion.area
      expect suggestion.verdict == verdict.judge(taken, which)
      expect suggestion.area.width() == state.garden.beds[which].area.width()
    }
  }
}

test "places that are found behind the help wait until it's closed" {
  var state = after_keys(behind_the_house(), "\ts?", ends_searches: false)
  searches.finish(edit state)
  expect state.page == :help and state.suggestions().size == 3
  type_keys(edit state, "1")
  expect state.page is none and state.garden == behind_the_house()
  type_keys(edit state, "1")
  expect state.garden.beds[0].area == area(8, 2, 6, 4)
}

test "a search that ends behind the help still says how it ended" {
  var state = after_keys(open_yard(), "a?", ends_searches: false)
  state.finish_search(:layout(:no_room))
  type_keys(edit state, "\r")
  expect state.page is none and state.notice.contains("no room")
}

test "a search that proposes nothing says why, and changes nothing" {
  (kale, peas) = (samples.may_bed("Kale", 0, 0, 6), samples.may_bed("Peas", 0, 4, 6))
  (garden, why): (Plan, Str) = each(
    (samples.yard_at_42(24, 18, [kale, peas]), "nothing better"),
    (samples.yard_at_42(9, 8, [kale, peas]), "no room for them all"),
    (samples.yard_at_42(9, 8, [samples.built(kale)]), "no bed to move"),
  )

  state = after_keys(garden, "a")
  expect state.notice.contains(why) and App { ..state, notice: "" } == App.new(garden)
}

test "a puts down what's held, even if its search is stopped" {
  state = after_keys(with_beans(), "\ta\x1b→", ends_searches: false)
  expect state.mode is :pointing and state.garden == with_beans()
}
