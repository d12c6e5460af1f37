import ./samples { area, bed, fence, house, open_yard }

fn fenced_yard() -> Plan {
  Plan {
    ..open_yard(),
    obstacles: [
      Obstacle { ..fence(area(24, 0, 1, 18), 4), name: "Side fence" },
      Obstacle { ..fence(area(0, -1, 24, 1), 4), name: "Back fence" },
    ],
    beds: [bed("Beans", area(3, 2, 8, 4), trellis: :top)],
  }
}

test "a bed is measured from the fences, even where a bare edge is nearer" {
  expect lines(fenced_yard()).join("\n") == """
    A yard of 24 ft by 18 ft at 40° N. The top of the map faces north.
    Measure to the near face of a fence.

    Beans, 8 ft by 4 ft: sunny
      Its 4 ft east side (right on the map) is 13 ft from Side fence.
      Its 8 ft north side (top on the map) is 2 ft from Back fence.
      A trellis 7 ft tall stands along its north side (top on the map).
      It needs 6.0 h a day, Apr-Sep. Its dimmest cell gets 8.8 h on Jun 21.
    """
}

test "sides are named by the compass, and lengths are in the plan's units" {
  garden = Plan { ..fenced_yard(), units: :meters, site: sun.Site { latitude: -3387, north: 45 } }
  sheet = lines(garden)
  expect sheet[0] == "A yard of 7.2 m by 5.4 m at 33.87° S. The top of the map faces northwest."
  expect sheet[4] == "  Its 1.2 m northeast side (right on the map) is 3.9 m from Side fence."
}

test "with no fence straight across from it, a bed is measured from the nearer edge" {
  obstacles = [fence(area(0, 0, 1, 5), 4), house(area(0, 17, 24, 1), 1)]
  sheet = lines(Plan { ..open_yard(), obstacles, beds: [bed("Kale", area(3, 10, 8, 4))] })
  expect sheet[4] == "  Its 4 ft west side (left on the map) is 3 ft from the yard's edge."
  expect sheet[5] == "  Its 8 ft south side (bottom on the map) is 4 ft from the yard's edge."
}

test "a bed that can't be built gets no measurements" {
  sheet = lines(Plan { ..open_yard(), beds: [bed("Kale", area(-1, 10, 8, 4))] })
  expect sheet[3..]
    == ["Kale, 8 ft by 4 ft: outside the yard", "  It can't be built here, so move it first."]
}

test "a bed that slides the length of its tape ends up against the fence or the edge" (seed: u64) {
  garden = samples.random_yard(seed)
  place = garden.beds[0].area
  for sides in [[Side.left, Side.right], [Side.top, Side.bottom]] {
    tape = measure(garden, place, sides)
    for distance in [tape.cells, tape.cells + 1] {
      moved = match tape.side {
        :left => place.moved(-distance, 0)
        :right => place.moved(distance, 0)
        :top => place.moved(0, -distance)
        :bottom => place.moved(0, distance)
      }

      slid = moved else panic("it's near the yard")
      is_clear = if tape.fence is some(met) {
        not met.area.meets(slid)
      } else {
        garden.yard().holds(slid)
      }

      expect is_clear == (distance == tape.cells)
    }
  }
}
