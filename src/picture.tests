import ./samples

test "a picture is painted again if the scene or its size changes, but not for a search" {
  var picture = Picture.new(), state = App.new(samples.kale_and_beans()), paintings = 0
  var seen = List<Text>()
  for event in ["open", "search", "stop", "suggest", "move", "resize", "turn north"] {
    match event {
      "search" => state.search_for_layout()
      "stop" => state.fail_search()
      "suggest" => state.searching_for = :places(0)
      "move" => state.move(1, 0)
      "turn north" => state.turn_north(5)
      else => {}
    }

    var frame = Frame.new((if seen.size < 5 { 5 } else { 6 }, 1))
    picture.paint(edit frame, state, (edit blank, _scene) => {
      paintings += 1
      blank.put(0, 0, "{paintings}", tui.Style {})
    })

    seen.push(frame.text().trim())
  }

  expect seen == ["1", "1", "1", "1", "2", "3", "4"]
}
