import ./boundary
import ./calendar { Months }
import ./keyboard { after_keys }
import ./readings { sheet_of }
import ./units
import ./samples { area, bed, fence, house, open_yard }

fn fenced_on_two_sides() -> Plan {
  Plan {
    ..open_yard(),
    obstacles: [
      fence(area(24, 0, 1, 18), 4, "Side fence"),
      fence(area(0, -1, 24, 1), 4, "Back fence"),
    ],
    beds: [bed("Beans", area(3, 2, 8, 4), trellis: :top)],
  }
}

test "a bed is measured from the fences, even where a bare edge is nearer" {
  expect lines(fenced_on_two_sides()).join("\n") == """
    A yard of 24 ft by 18 ft at 40° N. The top of the map faces north.
    Measure to the near face of a fence.

    Beans, 8 ft by 4 ft: sunny
      Its 4 ft east side (right on the map) is 13 ft from Side fence.
      Its 8 ft north side (top on the map) is 2 ft from Back fence.
      A trellis 7 ft tall stands along its north side (top on the map).
      It needs 6.0 h a day, Apr-Sep. Its dimmest cell gets 8.8 h on Jun 21.
    """
}

test "sides are named by the compass, and lengths are in the plan's units" {
  garden = Plan {
    ..fenced_on_two_sides(),
    units: :meters,
    site: sun.Site { latitude: -3387, north: 45 },
  }

  sheet = lines(garden)
  expect sheet[0] == "A yard of 7.2 m by 5.4 m at 33.87° S. The top of the map faces northwest."
  expect sheet[4] == "  Its 1.2 m northeast side (right on the map) is 3.9 m from Side fence."
}

test "changing the units and changing them back keeps a bed's cells and its hours" {
  metric = after_keys(samples.kale_in_the_corner(), "y↓↓meters\r\r\r\r").garden
  for text in [
    "A yard of 12 m by 9 m",
    "Kale, 2.4 m by 1.2 m",
    "is 1.2 m from Left fence",
    "is 0.9 m from Top fence",
    "gets 6.9 h",
  ] {
    expect sheet_of(metric).contains(text)
  }

  in_feet = after_keys(metric, "y↓↓feet\r\r\r\r").garden
  for text in ["is 4 ft from Left fence", "is 3 ft from Top fence", "gets 6.9 h"] {
    expect sheet_of(in_feet).contains(text)
  }
}

test "with no fence straight across from it, a bed is measured from the nearer edge or house" {
  obstacles = [fence(area(0, 0, 1, 5), 4), house(area(0, 17, 24, 1), 1)]
  sheet = lines(Plan { ..open_yard(), obstacles, beds: [bed("Kale", area(3, 10, 8, 4))] })
  expect sheet[4] == "  Its 4 ft west side (left on the map) is 3 ft from the yard's edge."
  expect sheet[5] == "  Its 8 ft south side (bottom on the map) is 3 ft from House."
}

test "a bed that can't be built gets no measurements" {
  sheet = lines(Plan { ..open_yard(), beds: [bed("Kale", area(-1, 10, 8, 4))] })
  expect sheet[3..]
    == ["Kale, 8 ft by 4 ft: outside the yard", "  It can't be built here, so move it first."]
}

test "a bed that slides the length of its tape ends up against the fence or the edge" (seed: u64) {
  garden = samples.random_yard(seed)
  place = garden.beds[0].area
  for sides in [[Side.left, Side.right], [Side.top, Side.bottom]] {
    tape = measure(garden, place, sides)
    for distance in [tape.cells, tape.cells + 1] {
      moved = match tape.side {
        :left => place.moved(-distance, 0)
        :right => place.moved(distance, 0)
        :top => place.moved(0, -distance)
        :bottom => place.moved(0, distance)
      }

      slid = moved else panic("it's near the yard")
      is_clear = if tape.wall is some(met) {
        not met.area.meets(slid)
      } else {
        garden.yard().holds(slid)
      }

      expect is_clear == (distance == tape.cells)
    }
  }
}

// Follows one of the sheet's sentences, and returns the bed's first column or row.
fn follow(garden: Plan, sentence: Str, size: Int) -> Int {
  (before, some(after)) = sentence.cut_text(" on the map) is ") else panic("it isn't a distance")
  (distance, some(landmark)) = after.cut_text(" from ") else panic("it has no landmark")
  (number, unit) = distance.cut(' ')
  length = number.to_float() else panic("it isn't a number")
  exact = if unit == "m" { length / 0.3 } else { length }
  cells = exact.round().to_int() else panic("it's too long")
  expect exact.is_near(F64(cells), 0.001)

  // An edge of the yard is like a fence that's just outside it.
  met = garden.obstacles.first_where(obstacle => landmark == "{obstacle.name}.")?.area
  expect met is not none or landmark == "the yard's edge."
  match before.cut_last('(').1 else "" {
    "left" => (met?.right else -1) + 1 + cells
    "top" => (met?.bottom else -1) + 1 + cells
    "right" => (met?.left else garden.width) - cells - size
    "bottom" => (met?.top else garden.depth) - cells - size
    else => panic("it names no side")
  }
}

test "following the printed sheet puts each bed where it is on the map" (
  seed: u64,
  system: units.Units,
  is_fenced: Bool,
) {
  var garden = Plan { ..samples.random_yard(seed), units: system }
  if is_fenced { boundary.enclose(edit garden, 400) }
  for i, edit obstacle in garden.obstacles { obstacle.name = "Thing {i}" }
  for i, edit each in garden.beds { each.name = "Bed {i}" }

  sheet = lines(garden)
  for i, each in garden.beds {
    at = sheet.find_where(line => line.starts_with("Bed {i}, ")) else panic("a bed is left out")
    if judge(garden, i).status is :misplaced(_) { continue }

    expect follow(garden, sheet[at + 1], each.area.width()) == each.area.left
    expect follow(garden, sheet[at + 2], each.area.depth()) == each.area.top
  }
}

test "of two fences that are straight out from a bed, it's measured to the nearer" {
  near = fence(area(13, 5, 1, 1), 4, "Post")
  garden = fenced_on_two_sides()
  expect lines(Plan { ..garden, obstacles: garden.obstacles + [near] })[4]
    == "  Its 4 ft east side (right on the map) is 2 ft from Post."
}

test "of two fences that are equally near, the first drawn is named, even across another bed" {
  west = fence(area(-1, -1, 19, 1), 6, "West piece")
  east = fence(area(22, -1, 19, 1), 6, "East piece")
  beds = [samples.may_bed("Kale", 16, 10, 6), samples.may_bed("Peas", 16, 3, 6)]
  (first, second) = each((west, east), (east, west))
  sheet = lines(Plan { ..samples.yard_at_42(40, 30, beds), obstacles: [first, second] })
  expect sheet[4].ends_with(" is 16 ft from the yard's edge.")
  expect sheet[5].ends_with(" is 10 ft from {first.name}.")
}

test "the sheet puts a trellis on its own side" {
  (side, title): (Side, Str) =
    each((:top, "north"), (:right, "east"), (:bottom, "south"), (:left, "west"))
  garden = Plan { ..open_yard(), beds: [bed("Beans", area(3, 2, 8, 4), trellis: side)] }
  expect lines(garden)[6]
    == "  A trellis 7 ft tall stands along its {title} side ({side.name} on the map)."
}

test "a bed isn't measured through the house" {
  var garden = Plan {
    ..open_yard(),
    width: 60,
    obstacles: [house(area(0, 0, 20, 18), 14)],
    beds: [bed("Kale", area(24, 4, 8, 4))],
  }

  boundary.enclose(edit garden, 400)
  expect lines(garden)[4] == "  Its 4 ft east side (right on the map) is 28 ft from Right fence."
}

test "a neighbor's house isn't measured to, and nor is a fence behind it" {
  obstacles = [house(area(26, 0, 30, 18), 14), fence(area(80, 0, 1, 18), 4)]
  sheet = lines(Plan { ..open_yard(), obstacles, beds: [bed("Kale", area(15, 2, 8, 4))] })
  expect sheet[4] == "  Its 4 ft east side (right on the map) is 1 ft from the yard's edge."
}

test "the sheet gives a trellis's months just where they differ from its bed's season" (
  season: Months,
  other: Months,
) {
  for leaves in [season, other, Months { first: :jan, last: :dec }] {
    trellis = plan.Trellis { side: :top, height: 700, leaves }
    beans = Bed { ..bed("Beans", area(3, 2, 2, 1)), season, trellis }
    months: Text = if leaves.days() == season.days() { "" } else { ", in leaf {leaves.title()}" }
    expect lines(Plan { ..open_yard(), beds: [beans] })[6]
      == "  A trellis 7 ft tall stands along its north side (top on the map){months}."
  }
}

test "a fence that's as near as a house's wall isn't behind it, even if it was drawn later" {
  (top, tape): (Int, Str) = each((-20, "3 ft from Top fence."), (-19, "53 ft from Bottom fence."))
  var garden = samples.yard_at_42(40, 60, [samples.may_bed("Kale", 4, 3, 6)])
  garden.obstacles.push(house(area(10, top, 20, 20), 20))
  boundary.enclose(edit garden, 600)
  expect lines(garden)[4].ends_with(" is 4 ft from Left fence.")
  expect lines(garden)[5].ends_with(" is {tape}")
}
