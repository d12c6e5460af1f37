import ../keyboard { after_keys, type_keys }
import ../readings { steps_of }
import ../samples { area }

fn offer_in(state: App) -> Proposal {
  :proposing(offer, _) = state.mode else panic("nothing was proposed")
  offer
}

test "Enter takes a proposal as one change, and Esc drops it" {
  garden = samples.kale_and_beans()
  offer = offer_in(after_keys(garden, "a"))
  expect after_keys(garden, "a\r").garden == offer.shown.plan
  expect after_keys(garden, "a\ru").garden == garden
  expect after_keys(garden, "a\ru").past.is_empty()
  expect after_keys(garden, "a\x1b") == App.new(garden)
}

// Puts the cursor on each of these beds in turn, and presses k.
fn keep(edit state: App, beds: [Size]) {
  for which in beds {
    place = state.as_shown().garden.beds[which].area
    state.cursor = Cell { x: place.left, y: place.top }
    type_keys(edit state, "k")
  }
}

test "Enter takes the rest of a proposal as one change, with the hours worked out for it" {
  (kept, steps): (List<Size>, List<Int>) = each(
    ([], [87, 87, 87, 62]),
    ([0], [53, 87, 87, 62]),
    ([1], [73, 59, 87, 62]),
    ([0, 1], [54, 59, 87, 62]),
    ([1, 0], [54, 59, 87, 62]),
  )

  garden = samples.herbs_by_the_door()
  var state = after_keys(garden, "a")
  keep(edit state, kept)
  expect state.garden == garden and state.past.is_empty()
  expect state.mode is :proposing(offer, _)
    and offer.own.beds.map(judged => judged.verdict.dimmest.steps) == [54, 59, 0, 62]
    and offer.shown.beds.map(judged => judged.verdict.dimmest.steps) == steps

  type_keys(edit state, "\r")
  expect steps_of(state.garden) == steps
  for i, place in [area(15, 1, 8, 4), area(17, 12, 8, 4), area(15, 19, 8, 4), area(2, 18, 8, 4)] {
    own = garden.beds[i]
    expect state.garden.beds[i] == if kept.has(i) { own } else { plan.Bed { ..own, area: place } }
  }

  type_keys(edit state, "u")
  expect state.garden == garden and state.past.is_empty()
}

test "a second k brings back the proposal as it was, and the cursor goes with the bed" {
  var state = after_keys(samples.herbs_by_the_door(), "a")
  proposed = offer_in(state)
  keep(edit state, [1])
  expect state.cursor == Cell { x: 33, y: 11 } and offer_in(state) != proposed
  type_keys(edit state, "k")
  expect state.cursor == Cell { x: 20, y: 13 } and offer_in(state) == proposed
}

// The proposal leaves Herbs alone, and both moves and turns Beans.
fn sideways_beans() -> Plan {
  var garden = samples.herbs_by_the_door()
  garden.beds[0].area = area(15, 1, 8, 4)
  garden.beds[1] = plan.Bed { ..samples.may_bed("Beans", 0, 0, 4, :right), area: area(34, 8, 4, 8) }
  garden
}

test "a kept bed faces as it did, trellis and all" {
  var state = after_keys(sideways_beans(), "a")
  expect state.as_shown().garden.beds[1] == samples.may_bed("Beans", 17, 12, 4, :top)
  keep(edit state, [1])
  type_keys(edit state, "\r")
  expect state.garden.beds[..2] == sideways_beans().beds[..2]
  expect state.garden.beds[2].area == area(15, 19, 8, 4)
  expect steps_of(state.garden) == [83, 52, 87, 62]
}

test "there's nothing to keep on a bed that stays, a built bed, bare ground or a fence" {
  proposed = after_keys(sideways_beans(), "a")
  for (x, y) in [(15, 1), (2, 18), (35, 9), (-1, 5)] {
    before = App { ..proposed, cursor: Cell { x, y } }
    var state = copy before
    type_keys(edit state, "k")
    expect state.notice.contains("nothing to keep") and App { ..state, notice: "" } == before
  }
}

test "Enter refuses a layout that keeping has spoiled, until the bed is let go again" {
  garden = samples.kale_and_beans()
  var state = after_keys(garden, "a")
  whole = state.as_shown().garden
  keep(edit state, [1])
  before = copy state
  type_keys(edit state, "\r")
  expect state.notice.starts_with("Not taken.") and App { ..state, notice: "" } == before
  type_keys(edit state, "k\r")
  expect state.garden == whole
}

test "a bed that's kept under another is still the one that k acts on, and Tab reaches the other" {
  // The yard has just two places, and the proposal swaps the beds.
  beds = [samples.may_bed("Kale", 0, 0, 8), samples.may_bed("Beans", 0, 6, 6, :bottom)]
  garden = samples.yard_at_42(8, 10, beds)
  kept = after_keys(garden, "a\tk")
  expect kept.as_shown().garden.beds.all(each => each.area.has(kept.cursor))
  expect after_keys(garden, "a\tkk") == after_keys(garden, "a\t")
  expect after_keys(garden, "a\tk→k") == after_keys(garden, "a\t")
  expect after_keys(garden, "a\tk\tk").as_shown().garden == garden
}

type Presses = List<Bool> where it.size <= 16

test "whichever beds are kept, they're where she had them and the rest are as proposed" (
  seed: u64,
  presses: Presses,
) {
  set_time_limit(120s)
  garden = samples.crowded_yard(seed)
  var state = after_keys(garden, "a\t")
  if not state.is_proposing() { return }
  found = state.as_shown().garden
  var expected = copy found, which = state.season_bed
  for is_k in presses {
    if is_k {
      is_home = expected.beds[which] == garden.beds[which]
      expected.beds[which] = if is_home { found.beds[which] } else { garden.beds[which] }
    } else {
      which = (which + 1) % garden.beds.size
    }

    type_keys(edit state, if is_k { "k" } else { "\t" })
    expect state.as_shown().garden == expected and state.garden == garden
    expect state.cursor == expected.beds[which].area.middle()
  }

  can_be_taken = (Proposal.of(garden, expected).shown.plan == expected) catch _ { false }
  type_keys(edit state, "\r")
  expect state.garden == if can_be_taken { expected } else { garden }
}
