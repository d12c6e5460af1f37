import ./samples { area, bed, built, house, open_yard }

fn places_in(garden: Plan, which: Size) -> List<Place> {
  places_for(garden, survey.surveys(garden), garden.beds[which])
}

test "a place is clear of obstacles and built beds, but not of unbuilt ones" {
  kale = bed("Kale", area(3, 0, 2, 1))
  garden = Plan {
    ..open_yard(),
    width: 8,
    depth: 1,
    obstacles: [house(area(7, 0, 1, 1), 0)],
    beds: [kale, built(bed("Mint", area(0, 0, 1, 1))), bed("Peas", area(5, 0, 1, 1))],
  }

  expect places_in(garden, 0).map(place => place.left) == [3, 4, 5]
}

test "no bed gets more than its ceiling, and one with no trellis gets just that" (seed: u64) {
  var garden = samples.crowded_yard(seed)
  garden.beds[0].is_built = false
  moved = garden.beds[0]
  places = places_in(garden, 0)
  expect places.is_sorted_by(place => (-Int(place.ceiling), distance(moved, place.spot(moved))))

  for i in 0..places.size by 13 {
    var after = garden.without_unbuilt_beds()
    after.beds.push(places[i].spot(moved).given_to(moved))
    steps = judge(after, after.beds.size - 1).dimmest.steps
    expect steps == places[i].ceiling or (steps < places[i].ceiling and moved.trellis is not none)
  }
}
