import ./boundary
import ./calendar { Day, Months }
import ./grid { Cell }
import ./keyboard { after_keys, shown_value, type_keys }
import ./light { Daylight }
import ./plan { Plan }
import ./proposal
import ./readings { sheet_of, steps_of }
import ./searches
import ./verdict
import ./samples { area, bed, open_yard, tree }

// The cursor starts at (11, 8).
fn drawn(typed: Str) -> Plan { after_keys(open_yard(), typed).garden }

test "a house is drawn from corner to corner, and then given its height" {
  expect drawn("h←←←↓↓\r\r\r\r14\r").obstacles == [samples.house(area(8, 8, 4, 3), 14)]
}

test "a fence is a straight line, and a tree spreads from its trunk" {
  expect drawn("f→→→↓\r\r\r\r\r").obstacles == [samples.fence(area(11, 8, 4, 1), 6)]
  expect drawn("f→↓↓↓\r\r\r\r\r").obstacles[0].area == area(11, 8, 1, 4)
  expect drawn("t→→\rOak\r\r30\r\r\r").obstacles == [tree(area(9, 6, 5, 5), 30)]
}

test "new beds get names of their own, and the season of their hemisphere" {
  garden = drawn("y-34\r\r\r\r\r\r" + "b→\r\r\r\r\r\r\r\r↓".repeat(2))
  expect garden.beds.map(bed => "{bed.name} {bed.season.title()}")
    == ["Bed Oct-Mar", "Bed 2 Oct-Mar"]
}

test "Esc leaves nothing behind, whether it's pressed while drawing or in the form" {
  expect drawn(each("h→→\x1b", "h→→\r\r\x1b")) == open_yard()
}

test "x removes a thing, and u brings it back" {
  garden = Plan { ..open_yard(), obstacles: [tree(area(9, 6, 5, 5), 30)] }
  expect after_keys(garden, "→x").garden == open_yard()
  expect after_keys(garden, "→xu").garden == garden
}

test "it's the thing that's held that slides or is removed, and no other" {
  (oak, shed) = (tree(area(9, 6, 5, 5), 30), samples.house(area(0, 0, 2, 2), 8))
  garden = Plan { ..open_yard(), obstacles: [oak, shed] }
  expect after_keys(garden, "\t\t→").garden.obstacles == [oak, samples.house(area(1, 0, 2, 2), 8)]
  expect after_keys(garden, "\t\tx").garden.obstacles == [oak]
  expect after_keys(with_beans(), "\t\tx").garden.beds == with_beans().beds[..1]
}

test "an arrow in a form keeps what was typed, or stays on the row if that's refused" {
  garden = drawn("y55↓90↑↑6\r")
  expect garden.site.latitude == 5500 and garden.site.north == 90
  expect boundary.heights(garden) == [600, 600, 600, 600]
  expect after_keys(open_yard(), "y95↓").form?.row == 0
}

test "+ and - change a height, but don't take a tree below its branches" {
  garden = Plan { ..open_yard(), obstacles: [tree(area(9, 6, 5, 5), 7)] }
  expect after_keys(garden, "++-").garden.obstacles[0].height == 750
  expect after_keys(garden, "=").garden.obstacles[0].height == 750
  expect after_keys(garden, "-----").garden.obstacles[0].height == 600
}

type Raised = obstacle | trellis | yard_fence

test "a greater height that's typed into a form is kept, and adds no sun anywhere" (
  seed: u64,
  raised: Raised,
  extra: u8,
  day: Day,
) {
  var before = samples.random_yard(seed)
  before.beds = [bed("Beans", before.beds[0].area, trellis: plan.Side.all[Int(seed % 4)])]
  boundary.rebuild(edit before, 300)
  before.obstacles.reverse()

  // Nothing in a random yard is as tall as 16 ft.
  feet = 16 + Int(extra)
  last = before.obstacles.size - 1
  is_tree = before.obstacles[last].kind is :tree(_)
  in_form: Text = if is_tree { "e↓↓{feet}\r\r\r" } else { "e↓↓↓{feet}\r" }
  after = after_keys(before, match raised {
    :obstacle => "\t".repeat(last + 2) + in_form
    :trellis => "\te↑↑↑{feet}\r\r\r"
    :yard_fence => "y↑{feet}\r"
  }).garden

  expect match raised {
    :obstacle => after.obstacles[last].height == 100 * feet
    :trellis => after.beds[0].trellis is some(trellis) and trellis.height == 100 * feet
    :yard_fence => boundary.heights(after) == List.filled(4, 100 * feet)
  }

  (lower, higher) = (Daylight.of(before, day), Daylight.of(after, day))
  for y in -2..10 {
    for x in -2..12 {
      expect higher.total(Cell { x, y }) <= lower.total(Cell { x, y })
    }
  }
}

test "+ raises a bed's trellis, and says so if it has none" {
  expect after_keys(with_beans(), "\t++").garden.beds[0].trellis?.height == 800
  bare = after_keys(with_beans(), "\t\t+")
  expect bare.garden == with_beans() and bare.notice.starts_with("Press e")
}

fn with_beans() -> Plan {
  Plan {
    ..open_yard(),
    beds: [bed("Beans", area(9, 7, 6, 3), trellis: :top), bed("Kale", area(0, 0, 2, 2))],
  }
}

test "a bed slides while it's held, and one undo takes back the whole slide" {
  expect after_keys(with_beans(), "\r→→↓\r→→").garden.beds[0].area == area(11, 8, 6, 3)
  expect after_keys(with_beans(), "\r→→↓\r\r←←←u").garden.beds[0].area == area(11, 8, 6, 3)
  expect after_keys(with_beans(), "\r→→↓u").garden == with_beans()
}

test "Shift slides a bed by five cells, and Space puts it down" {
  garden = samples.kale_in_the_corner()
  var state = after_keys(garden, "\t⇒⇒⇓ →")
  expect state.garden.beds[0].area == area(14, 8, 8, 4)
  for text in [": sunny", "gets 8.6 h", "is 14 ft from Left fence", "is 8 ft from Top fence"] {
    expect sheet_of(state.garden).contains(text)
  }

  type_keys(edit state, "u")
  expect state.garden == garden
}

test "Tab picks up each thing in turn" {
  expect after_keys(with_beans(), "\t\t↓").garden.beds[1].area == area(0, 1, 2, 2)
  expect after_keys(with_beans(), "\t\t\t").mode == :holding(:bed(0))
  expect after_keys(open_yard(), "\t").notice == "Nothing is drawn yet."
}

test "a bed turns with its trellis, and four turns bring it back" {
  expect after_keys(with_beans(), "r").garden.beds[0]
    == bed("Beans", area(10, 6, 3, 6), trellis: :right)
  expect after_keys(with_beans(), "rrrr").garden == with_beans()
}

fn behind_the_house() -> Plan {
  Plan {
    ..open_yard(),
    obstacles: [samples.house(area(-10, 18, 44, 10), 12)],
    beds: [bed("Kale", area(8, 13, 6, 4))],
  }
}

test "a suggestion's number moves the bed there" {
  expect after_keys(behind_the_house(), "\ts").garden == behind_the_house()
  expect after_keys(behind_the_house(), "\ts12").garden.beds[0].area == area(2, 2, 6, 4)
  expect after_keys(behind_the_house(), "\ts12u").garden == behind_the_house()
  expect after_keys(behind_the_house(), "\ts4").garden == behind_the_house()
}

test "suggestions don't outlast the plan that they were made for" {
  expect after_keys(
    behind_the_house(),
    "\ts" + each("n", "r", "→", "x", "\t", "e\r9\r\r\r\r\r\r"),
  ).suggestions.is_empty()
}

// Each is a whole action, so that a few of them get through forms and drawings.
const actions: List<Text> = "s 1 2 n r + - x u v ← ↓ \x1b".split(' ').map(key => Text(key))
  + ["\t", "\r", "y10\r\r\r\r\r\r", "y↑9\r", "e↑↑↑9\r\r\r", "h→\r\r\r\r\r"]

test "whatever is pressed, the suggestions on show are true of the plan as it is now" {
  garden = Plan {
    ..open_yard(),
    width: 8,
    depth: 5,
    obstacles: [samples.house(area(0, 5, 4, 2), 4)],
    beds: [june_bed("Beans", area(0, 0, 2, 1)), june_bed("Peas", area(6, 4, 2, 1))],
  }

  first = each(0..actions.size)
  for second in actions {
    state = after_keys(garden, "\tn+s" + actions[first] + second)
    for suggestion in state.suggestions {
      :holding(:bed(which)) = state.mode else panic("no bed is held")
      var taken = copy state.garden
      taken.beds[which].area = suggestion.area
      expect suggestion.verdict == verdict.judge(taken, which)
      expect suggestion.area.width() == state.garden.beds[which].area.width()
    }
  }
}

fn june_bed(name: Str, place: grid.Area) -> plan.Bed {
  plan.Bed { ..bed(name, place, trellis: :bottom), season: Months { first: :jun, last: :jun } }
}

test "s says why it has nothing to suggest" {
  expect after_keys(behind_the_house(), "s").notice.starts_with("Pick up a bed")
  expect after_keys(Plan { ..behind_the_house(), width: 5 }, "\ts").notice
    .starts_with("No place has room")
}

test "a bed that has no place as it's turned has three after r" {
  garden = samples.yard_at_42(6, 30, [samples.may_bed("Kale", 0, 10, 6)])
  expect after_keys(garden, "\ts").notice
    == "No place has room for it and a path, without shading another bed."

  offered = after_keys(garden, "\tsrs").suggestions
  expect offered.map(place => (place.area.left, place.area.top)) == [(2, 8), (2, 0), (2, 16)]
  expect offered.all(place => place.verdict.status is :sunny and place.verdict.dimmest.steps == 117)
}

test "places that are found behind the help wait until it's closed" {
  var state = after_keys(behind_the_house(), "\ts?", ends_searches: false)
  searches.finish(edit state)
  expect state.page == :help and state.suggestions.size == 3
  type_keys(edit state, "1")
  expect state.page is none and state.garden == behind_the_house()
  type_keys(edit state, "1")
  expect state.garden.beds[0].area == area(8, 2, 6, 4)
}

fn three_seasons() -> Plan {
  Plan {
    ..open_yard(),
    beds: [
      bed("Kale", area(0, 0, 2, 1)),
      plan.Bed { ..bed("Peas", area(0, 1, 2, 1)), season: Months { first: :mar, last: :may } },
      plan.Bed { ..bed("Leeks", area(0, 2, 2, 1)), season: Months { first: :nov, last: :feb } },
    ],
  }
}

fn season_after(typed: Str) -> Text { after_keys(three_seasons(), typed).season().title() }

test "the map keeps the season of the last bed held, when another is removed or brought back" {
  expect season_after("\t\t\r↑x") == "Mar-May"
  expect season_after("\t\t\t\r↑↑x") == "Nov-Feb"
  expect season_after("\tx\t\tu") == "Nov-Feb"
}

test "once that bed is gone, the map has the first bed's season" {
  expect season_after("\t\tx") == "Apr-Sep"
  expect season_after("\tx\t\tx") == "Mar-May"
}

test "a new bed gives the map its season" { expect season_after("b\r\r\r\rJun\r\r\r\r") == "Jun" }

test "going from one suggestion to another doesn't take a bed's sun away again" {
  beds = [bed("Beans", area(0, 9, 12, 2), trellis: :top), bed("Kale", area(4, 6, 4, 2))]
  garden = Plan { ..open_yard(), width: 12, depth: 12, beds }
  expect verdict.judge(after_keys(garden, "\ts2").garden, 1).status is :sunny
  expect verdict.judge(after_keys(garden, "\ts21").garden, 1).status is :sunny
}

// The fence is 4 ft tall, but for the wall on its south side.
fn walled_yard() -> Plan {
  var garden = Plan { ..open_yard(), beds: [bed("Kale", area(8, 9, 8, 3))] }
  boundary.rebuild(edit garden, 400)
  (garden.obstacles[2].name, garden.obstacles[2].height) = ("Wall", 800)
  garden
}

test "raising the fence round the yard doesn't lower its tallest side" {
  expect verdict.judge(walled_yard(), 0).status is :too_shady
  expect verdict.judge(after_keys(walled_yard(), "y↑6\r").garden, 0).status is :too_shady
}

test "raising the fence round the yard keeps the names of its sides" {
  expect after_keys(walled_yard(), "y↑9\r").garden.obstacles.any(side => side.name == "Wall")
}

test "a new bed isn't built until its form says yes" {
  expect not drawn("b\r" + "\r".repeat(7)).beds[0].is_built
  expect drawn("b\r↑" + each("yes", "Y") + "\r").beds[0].is_built
  expect not drawn("b\r↑yes\re↑" + each("no", "n") + "\r").beds[0].is_built
  expect after_keys(open_yard(), "b\r↑soon\r").form?.problem == "Type yes or no."
}

test "a built bed can be slid, turned and edited, but s only says that it's built" {
  var garden = with_beans()
  garden.beds[0].is_built = true
  expect after_keys(garden, "\t→rePeas↑\r").garden.beds[0]
    == plan.Bed { ..bed("Peas", area(11, 6, 3, 6), trellis: :right), is_built: true }

  held = each("", "\t")
  expect after_keys(garden, held + "s")
    == App { ..after_keys(garden, held), notice: "Beans is already built." }
}

test "Enter takes a proposal as one change, and Esc drops it" {
  garden = samples.kale_and_beans()
  :proposing(offer) = after_keys(garden, "a").mode else panic("nothing was proposed")
  expect after_keys(garden, "a\r").garden == offer.after
  expect after_keys(garden, "a\ru").garden == garden
  expect after_keys(garden, "a\ru").past.is_empty()
  expect after_keys(garden, "a\x1b") == App.new(garden)
}

test "keys that edit, undo, suggest or measure do nothing during the search or the proposal" {
  // There's a change to undo, and the cursor is on a bed.
  var state = after_keys(samples.kale_and_beans(), "n\ta", ends_searches: false)
  expect state.searching_for == :layout
  if each(false, true) {
    searches.finish(edit state)
    expect state.mode is :proposing(_)
  }

  before = copy state
  for key in "hftbexrs123a+=-ynNum ⌦".chars {
    type_keys(edit state, "{key}", ends_searches: false)
    expect state == before
  }

  if state.is_searching() { press(edit state, :enter, false) }
  expect state == before
}

test "the cursor and the view's keys work during the search and the proposal" {
  (garden, typed) = (samples.kale_and_beans(), "→↓v]][.>,<zp?→q")
  for state in [
    after_keys(garden, "a" + typed, ends_searches: false),
    after_keys(garden, "a" + typed),
  ] {
    expect state.is_arranging()
    expect App { ..state, mode: :pointing, searching_for: none } == after_keys(garden, typed)
  }
}

test "a search that proposes nothing says why, and changes nothing" {
  (kale, peas) = (samples.may_bed("Kale", 0, 0, 6), samples.may_bed("Peas", 0, 4, 6))
  (garden, why): (Plan, Str) = each(
    (samples.yard_at_42(24, 18, [kale, peas]), "nothing better"),
    (samples.yard_at_42(9, 8, [kale, peas]), "no room for them all"),
    (samples.yard_at_42(9, 8, [samples.built(kale)]), "no bed to move"),
  )

  state = after_keys(garden, "a")
  expect state.notice.contains(why) and App { ..state, notice: "" } == App.new(garden)
}

test "a search that ends behind the help still says how it ended" {
  var state = after_keys(open_yard(), "a?", ends_searches: false)
  state.finish_search(:layout(:no_room))
  type_keys(edit state, "\r")
  expect state.page is none and state.notice.contains("no room")
}

test "a puts down what's held, even if its search is stopped" {
  state = after_keys(with_beans(), "\ta\x1b→", ends_searches: false)
  expect state.mode is :pointing and state.garden == with_beans()
}

// Puts the cursor on each of these beds in turn, and presses k.
fn keep(edit state: App, beds: [Size]) {
  for which in beds {
    place = state.as_shown().garden.beds[which].area
    state.cursor = Cell { x: place.left, y: place.top }
    type_keys(edit state, "k")
  }
}

test "Enter takes the rest of a proposal as one change, with the hours worked out for it" {
  (kept, steps): (List<Size>, List<Int>) = each(
    ([], [87, 87, 87, 62]),
    ([0], [53, 87, 87, 62]),
    ([1], [73, 59, 87, 62]),
    ([0, 1], [54, 59, 87, 62]),
    ([1, 0], [54, 59, 87, 62]),
  )

  garden = samples.herbs_by_the_door()
  var state = after_keys(garden, "a")
  keep(edit state, kept)
  expect state.garden == garden and state.past.is_empty()
  expect state.mode is :proposing(offer)
    and offer.now.map(judged => judged.verdict.dimmest.steps) == [54, 59, 0, 62]
    and offer.proposed.map(judged => judged.verdict.dimmest.steps) == steps

  type_keys(edit state, "\r")
  expect steps_of(state.garden) == steps
  for i, place in [area(15, 1, 8, 4), area(17, 12, 8, 4), area(15, 19, 8, 4), area(2, 18, 8, 4)] {
    own = garden.beds[i]
    expect state.garden.beds[i] == if kept.has(i) { own } else { plan.Bed { ..own, area: place } }
  }

  type_keys(edit state, "u")
  expect state.garden == garden and state.past.is_empty()
}

test "a second k brings back the proposal as it was, and the cursor goes with the bed" {
  var state = after_keys(samples.herbs_by_the_door(), "a")
  proposed = copy state.mode
  keep(edit state, [1])
  expect state.cursor == Cell { x: 33, y: 11 } and state.mode != proposed
  type_keys(edit state, "k")
  expect state.cursor == Cell { x: 20, y: 13 } and state.mode == proposed
}

// The proposal leaves Herbs alone, and both moves and turns Beans.
fn sideways_beans() -> Plan {
  var garden = samples.herbs_by_the_door()
  garden.beds[0].area = area(15, 1, 8, 4)
  garden.beds[1] = plan.Bed { ..samples.may_bed("Beans", 0, 0, 4, :right), area: area(34, 8, 4, 8) }
  garden
}

test "a kept bed faces as it did, trellis and all" {
  var state = after_keys(sideways_beans(), "a")
  expect state.as_shown().garden.beds[1] == samples.may_bed("Beans", 17, 12, 4, :top)
  keep(edit state, [1])
  type_keys(edit state, "\r")
  expect state.garden.beds[..2] == sideways_beans().beds[..2]
  expect state.garden.beds[2].area == area(15, 19, 8, 4)
  expect steps_of(state.garden) == [83, 52, 87, 62]
}

test "there's nothing to keep on a bed that stays, a built bed, bare ground or a fence" {
  proposed = after_keys(sideways_beans(), "a")
  for (x, y) in [(15, 1), (2, 18), (35, 9), (-1, 5)] {
    before = App { ..proposed, cursor: Cell { x, y } }
    var state = copy before
    type_keys(edit state, "k")
    expect state.notice.contains("nothing to keep") and App { ..state, notice: "" } == before
  }
}

test "k does nothing without a proposal: on a bed, with it held, or during the search" {
  typed = each("", "\t", "a")
  before = after_keys(with_beans(), typed, ends_searches: false)
  expect before.picked() == :bed(0)
  expect after_keys(with_beans(), typed + "k", ends_searches: false) == before
}

test "Enter refuses a layout that keeping has spoiled, until the bed is let go again" {
  garden = samples.kale_and_beans()
  var state = after_keys(garden, "a")
  whole = state.as_shown().garden
  keep(edit state, [1])
  before = copy state
  type_keys(edit state, "\r")
  expect state.notice.starts_with("Not taken.") and App { ..state, notice: "" } == before
  type_keys(edit state, "k\r")
  expect state.garden == whole
}

test "a bed that's kept under another is still the one that k acts on, and Tab reaches the other" {
  // The yard has just two places, and the proposal swaps the beds.
  beds = [samples.may_bed("Kale", 0, 0, 8), samples.may_bed("Beans", 0, 6, 6, :bottom)]
  garden = samples.yard_at_42(8, 10, beds)
  kept = after_keys(garden, "a\tk")
  expect kept.as_shown().garden.beds.all(each => each.area.has(kept.cursor))
  expect after_keys(garden, "a\tkk") == after_keys(garden, "a\t")
  expect after_keys(garden, "a\tk→k") == after_keys(garden, "a\t")
  expect after_keys(garden, "a\tk\tk").as_shown().garden == garden
}

type Presses = List<Bool> where it.size <= 16

test "whichever beds are kept, they're where she had them and the rest are as proposed" (
  seed: u64,
  presses: Presses,
) {
  set_time_limit(120s)
  garden = samples.crowded_yard(seed)
  var state = after_keys(garden, "a\t")
  if state.mode is not :proposing(_) { return }
  found = state.as_shown().garden
  var expected = copy found, which = state.season_bed
  for is_k in presses {
    if is_k {
      is_home = expected.beds[which] == garden.beds[which]
      expected.beds[which] = if is_home { found.beds[which] } else { garden.beds[which] }
    } else {
      which = (which + 1) % garden.beds.size
    }

    type_keys(edit state, if is_k { "k" } else { "\t" })
    expect state.as_shown().garden == expected and state.garden == garden
    expect state.cursor == expected.beds[which].area.middle()
  }

  can_be_taken = (proposal.Proposal.of(garden, expected).after == expected) catch _ { false }
  type_keys(edit state, "\r")
  expect state.garden == if can_be_taken { expected } else { garden }
}

fn heights_of(garden: Plan) -> List<Int> { garden.obstacles.map(each => Int(each.height)) }

// A fenced yard 40 ft wide, with Tomatoes at (left, top), and Bottom fence shortened with e.
fn gated_yard(depth: Int, left: Int, top: Int, length: Int) -> Plan {
  garden = samples.fenced_yard([samples.may_bed("Tomatoes", left, top, 6)], 40, depth)
  after_keys(garden, "\t\t\t\te↓{length}\r\r\r").garden
}

test "a fence that was shortened for a gate moves with its edge, and one u brings it back" {
  garden = gated_yard(40, 16, 25, length: 38)
  after = after_keys(garden, "y↑↑30\r\r").garden
  expect after.obstacles[2].area == area(-1, 30, 38, 1)
  for text in ["too shady", "gets 0.0 h", "is 1 ft from Bottom fence"] {
    expect sheet_of(after).contains(text)
  }

  expect after_keys(garden, "y↑↑30\r\ru").garden == garden
}

test "a typed height goes to a fence that was shortened, and leaves its gate open" {
  garden = gated_yard(30, 16, 22, length: 38)
  after = after_keys(garden, "y↑3\r").garden
  expect heights_of(after) == [300, 300, 300, 300]
  expect after.obstacles[2].area == area(-1, 30, 38, 1)
  expect sheet_of(after).contains(": sunny") and sheet_of(after).contains("gets 10.1 h")
  expect after_keys(garden, "y↑0\r").garden.obstacles.is_empty()
}

test "the yard's form counts the height of a fence that was shortened" {
  garden = gated_yard(30, 16, 22, length: 38)
  expect shown_value(after_keys(garden, "y↑")) == "6 ft"

  uneven = after_keys(garden, "\t\t\t\te↑8\r").garden
  expect shown_value(after_keys(uneven, "y↑")) == "varies"
  expect after_keys(uneven, "y↑7\r").form is some(form)
    and form.problem.starts_with("That lowers the 8 ft")
    and form.draft == uneven
}

test "the yard's form takes in the pieces on both sides of a gate, but not a neighbor's fence" {
  var garden = gated_yard(30, 28, 22, length: 19)
  for (name, place) in [("Gate side", area(22, 30, 19, 1)), ("Neighbor", area(0, 33, 20, 1))] {
    garden.obstacles.push(plan.Obstacle { ..samples.fence(place, 6), name })
  }

  after = after_keys(garden, "y↑↑↑50\r27\r\r").garden
  expect [2, 4, 5].map(i => after.obstacles[i].area)
    == [area(-1, 27, 19, 1), area(22, 27, 29, 1), area(0, 33, 20, 1)]
  for text in ["gets 0.0 h", "is 14 ft from Right fence", "is 1 ft from Gate side"] {
    expect sheet_of(after).contains(text)
  }

  for before in [garden, after] {
    expect after_keys(before, "y↑↑↑20\r").form is some(form)
      and form.problem == "That leaves no room for Gate side along the yard."
      and form.draft == before
    expect heights_of(after_keys(before, "y↑4\r").garden) == [400, 400, 400, 400, 400, 600]
  }
}

// Draws Beans at (16, 10) for Apr-Sep, with a trellis on the bottom and these months typed for it.
fn trellised_beans(months: Str) -> Plan {
  typed = "←←←↑↑↑↑b\rBeans\r8\r4\r\r\rbottom\r\r{months}\r\r"
  after_keys(samples.yard_at_42(40, 30, []), typed).garden
}

const to_winter = "\te↓↓↓Oct-Mar\r\r\r\r"
const trellis_line = "A trellis 7 ft tall stands along its south side (bottom on the map)"

test "a trellis's months follow its bed's season, and one u brings back both" {
  garden = trellised_beans("")
  expect garden.beds[0].area == area(16, 10, 8, 4) and sheet_of(garden).contains("gets 0.2 h")
  expect shown_value(after_keys(garden, to_winter)) == "Oct-Mar"

  printed = sheet_of(after_keys(garden, to_winter + "\r\r").garden)
  for text in ["too shady", "gets 0.0 h", "{trellis_line}."] { expect printed.contains(text) }
  expect after_keys(garden, to_winter + "\r\ru").garden == garden
}

test "a trellis keeps months of its own, and the sheet gives them" {
  garden = trellised_beans("Jun-Aug")
  expect shown_value(after_keys(garden, to_winter)) == "Jun-Aug"

  printed = sheet_of(after_keys(garden, to_winter + "\r\r").garden)
  expect printed.contains(": sunny") and printed.contains("gets 8.9 h")
  expect printed.contains("{trellis_line}, in leaf Jun-Aug.")
}

test "only the view's keys work while s is searching, and Esc leaves everything as it was" {
  // There's a change to undo, and the bed is under the cursor, held or at a suggested place.
  before = after_keys(with_beans(), each("n", "n\t", "\ts2"))
  var state = copy before, expected = copy before
  type_keys(edit state, "shftbexrs123ak+=-ynNum v].zp←↓\t\r⌦", ends_searches: false)
  type_keys(edit expected, "v].zp")
  expect state == App { ..expected, searching_for: :places(0) }
  type_keys(edit state, "\x1b")
  expect state == expected
}
