import ../boundary
import ../keyboard { after_keys }
import ../light { Daylight }
import ../samples { area, bed, open_yard, tree, with_beans }

// The cursor starts at (11, 8).
fn drawn(typed: Str) -> Plan { after_keys(open_yard(), typed).garden }

test "a house is drawn from corner to corner, and then given its height" {
  expect drawn("h←←←↓↓\r\r\r\r14\r").obstacles == [samples.house(area(8, 8, 4, 3), 14)]
}

test "a fence is a straight line, and a tree spreads from its trunk" {
  expect drawn("f→→→↓\r\r\r\r\r").obstacles == [samples.fence(area(11, 8, 4, 1), 6)]
  expect drawn("f→↓↓↓\r\r\r\r\r").obstacles[0].area == area(11, 8, 1, 4)
  expect drawn("t→→\rOak\r\r30\r\r\r").obstacles == [tree(area(9, 6, 5, 5), 30)]
}

test "new beds get names of their own, and the season of their hemisphere" {
  garden = drawn("y-34\r\r\r\r\r\r" + "b→\r\r\r\r\r\r\r\r↓".repeat(2))
  expect garden.beds.map(bed => "{bed.name} {bed.season.title()}")
    == ["Bed Oct-Mar", "Bed 2 Oct-Mar"]
}

test "a new bed isn't built until its form says yes" {
  expect not drawn("b\r" + "\r".repeat(7)).beds[0].is_built
  expect drawn("b\r↑" + each("yes", "Y") + "\r").beds[0].is_built
  expect not drawn("b\r↑yes\re↑" + each("no", "n") + "\r").beds[0].is_built
  expect after_keys(open_yard(), "b\r↑soon\r").form?.problem == "Type yes or no."
}

test "Esc leaves nothing behind, whether it's pressed while drawing or in the form" {
  expect drawn(each("h→→\x1b", "h→→\r\r\x1b")) == open_yard()
}

test "an arrow in a form keeps what was typed, or stays on the row if that's refused" {
  garden = drawn("y55↓90↑↑6\r")
  expect garden.site.latitude == 5500 and garden.site.north == 90
  expect boundary.heights(garden) == [600, 600, 600, 600]
  expect after_keys(open_yard(), "y95↓").form?.row == 0
}

test "x removes a thing, and u brings it back" {
  garden = Plan { ..open_yard(), obstacles: [tree(area(9, 6, 5, 5), 30)] }
  expect after_keys(garden, "→x").garden == open_yard()
  expect after_keys(garden, "→xu").garden == garden
}

test "a bed turns with its trellis, and four turns bring it back" {
  expect after_keys(with_beans(), "r").garden.beds[0]
    == bed("Beans", area(10, 6, 3, 6), trellis: :right)
  expect after_keys(with_beans(), "rrrr").garden == with_beans()
}

test "+ and - change a height, but don't take a tree below its branches" {
  garden = Plan { ..open_yard(), obstacles: [tree(area(9, 6, 5, 5), 7)] }
  expect after_keys(garden, "++-").garden.obstacles[0].height == 750
  expect after_keys(garden, "=").garden.obstacles[0].height == 750
  expect after_keys(garden, "-----").garden.obstacles[0].height == 600
}

test "+ raises a bed's trellis, and says so if it has none" {
  expect after_keys(with_beans(), "\t++").garden.beds[0].trellis?.height == 800
  bare = after_keys(with_beans(), "\t\t+")
  expect bare.garden == with_beans() and bare.notice.starts_with("Press e")
}

type Raised = obstacle | trellis | yard_fence

test "a greater height that's typed into a form is kept, and adds no sun anywhere" (
  seed: u64,
  raised: Raised,
  extra: u8,
  day: Day,
) {
  var before = samples.random_yard(seed)
  before.beds = [bed("Beans", before.beds[0].area, trellis: plan.Side.all[Int(seed % 4)])]
  boundary.enclose(edit before, 300)
  before.obstacles.reverse()

  // Nothing in a random yard is as tall as 16 ft.
  feet = 16 + Int(extra)
  last = before.obstacles.size - 1
  is_tree = before.obstacles[last].kind is :tree(_)
  in_form: Text = if is_tree { "e↓↓{feet}\r\r\r" } else { "e↓↓↓{feet}\r" }
  after = after_keys(before, match raised {
    :obstacle => "\t".repeat(last + 2) + in_form
    :trellis => "\te↑↑↑{feet}\r\r\r"
    :yard_fence => "y↑{feet}\r"
  }).garden

  expect match raised {
    :obstacle => after.obstacles[last].height == 100 * feet
    :trellis => after.beds[0].trellis is some(trellis) and trellis.height == 100 * feet
    :yard_fence => boundary.heights(after) == List.filled(4, 100 * feet)
  }

  (lower, higher) = (Daylight.of(before, day), Daylight.of(after, day))
  for y in -2..10 {
    for x in -2..12 {
      expect higher.total(Cell { x, y }) <= lower.total(Cell { x, y })
    }
  }
}
