import ./display { left, right, screen_after, up }
import ./samples { area, bed, full_yard, house, open_yard }
import ./searches

// The words of the row that are in this color.
fn words_in(color: tui.Color, state: App) -> List<Text> {
  var frame = Frame.new((100, 1))
  draw(edit frame, state)
  frame.runs()[0].filter(run => run.style.color == color).map(run => Text(run.text.trim()))
}

// There's room for three beds in a line, and only the first is clear of the house's noon shade.
fn strip_of_yard(target: plan.Target) -> App {
  var state = App.new(Plan {
    ..open_yard(),
    width: 4,
    depth: 12,
    obstacles: [house(area(-50, 12, 104, 10), 7)],
    beds: [plan.Bed { ..bed("Kale", area(0, 0, 4, 4)), target }],
  })

  state.hold_next(1)
  state
}

test "each suggested place is called what its own verdict says" {
  var state = strip_of_yard(60)
  state.search_for_places()
  searches.finish(edit state)
  expect words_in(:green, state) == ["11.5 h sunny"]
  expect words_in(:red, state) == ["0.4 h too shady", "0.0 h too shady"]
  expect words_in(palette.suggestion.color(), state) == ["1", "2", "3"]
}

test "the brightest place isn't called sunny if it's one step short" {
  var state = strip_of_yard(116)
  state.search_for_places()
  searches.finish(edit state)
  expect words_in(:green, state).is_empty()
  expect words_in(:red, state)[0] == "11.5 h too shady"
}

test "a bed is described by its own verdict" {
  expect words_in(:green, strip_of_yard(115)) == ["sunny"]
  expect words_in(:red, strip_of_yard(116)) == ["too shady"]
  expect words_in(:usual, strip_of_yard(116))
    == ["Kale:", ". Dimmest cell 11.5 h on Sep 30, needs 11.6 h Apr-Sep."]

  var state = strip_of_yard(115)
  state.move(1, 0)
  expect words_in(:red, state) == ["outside the yard"]
}

test "what's under the cursor is described" {
  expect screen_after(full_yard(), "").contains("11 ft from the left edge, 8 ft from the top")
  expect screen_after(full_yard(), up.repeat(5) + right.repeat(6))
    .contains("Oak, 7 ft by 7 ft, 18 ft tall, in leaf Apr-Sep")
  expect screen_after(full_yard(), up.repeat(5) + left.repeat(6))
    .contains("Beans: sunny. Dimmest cell")
}
