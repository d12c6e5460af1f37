import ./samples { area, bed, house, open_yard }

test "a bed behind the house is sent out of its shadow" {
  garden = Plan {
    ..open_yard(),
    obstacles: [house(area(-10, 18, 44, 10), 12)],
    beds: [bed("Kale", area(8, 13, 6, 4))],
  }

  found = suggest(garden, 0)
  expect judge(garden, 0).status is :too_shady

  // Rows 0 to 5 get all 11.7 hours of September 30, and the nearest such places come first.
  expect found.map(each => each.area) == [area(8, 2, 6, 4), area(2, 2, 6, 4), area(14, 2, 6, 4)]
  expect found.all(each => each.verdict.status is :sunny and each.verdict.dimmest.steps == 117)
}

test "a bed that's already in the brightest place is left there" {
  garden = Plan { ..open_yard(), beds: [bed("Kale", area(8, 8, 4, 4))] }
  expect suggest(garden, 0)[0].area == area(8, 8, 4, 4)
}

test "there's nothing to suggest if the bed doesn't fit, with a path beside the others" {
  expect suggest(Plan { ..open_yard(), beds: [bed("Kale", area(0, 0, 25, 4))] }, 0).is_empty()

  beds = [bed("Kale", area(0, 0, 4, 4)), bed("Peas", area(0, 0, 4, 4))]
  expect suggest(Plan { ..open_yard(), width: 9, depth: 4, beds }, 0).is_empty()
  expect suggest(Plan { ..open_yard(), width: 10, depth: 4, beds }, 0).map(each => each.area.left)
    == [6]
}

test "a place is passed over if the trellis would spoil a sunny bed from there" {
  kale = bed("Kale", area(4, 6, 4, 2))
  beans = bed("Beans", area(0, 0, 12, 2), trellis: :top)
  garden = Plan { ..open_yard(), width: 12, depth: 12, beds: [beans, kale] }
  expect ranked_candidates(garden, 0).map(place => place.area.top) == [0, 1, 2, 10]
  expect judge(moved(garden, 0, area(0, 10, 12, 2)), 1).status is :too_shady
  expect suggest(garden, 0).map(each => each.area.top) == [0, 2]
}

test "the search gives each place the sun that a verdict does" (seed: u64) {
  garden = samples.random_yard(seed)
  places = ranked_candidates(garden, 0)
  expect places.is_sorted_by(place => -place.steps)
  for i in 0..places.size by 11 {
    expect places[i].steps == judge(moved(garden, 0, places[i].area), 0).dimmest.steps
  }
}

test "taking a suggestion builds on nothing, and spoils no other bed" (seed: u64) {
  garden = samples.random_yard(seed)
  for suggestion in suggest(garden, 0) {
    after = moved(garden, 0, suggestion.area)
    expect suggestion.verdict.status is not :misplaced(_)
    for other in 1..garden.beds.size {
      if judge(garden, other).status is :sunny { expect judge(after, other).status is :sunny }
    }
  }
}

// Judges the first bed at every place in the yard, and takes the best ones that NOTES.md allows.
fn plain_suggestions(garden: Plan) -> List<Area> {
  now = garden.beds[0].area
  others = Plan { ..garden, beds: garden.beds[1..] }
  sunny = List.filled_by(others.beds.size, i => judge(others, i).status is :sunny)
  var allowed = List<Candidate>()
  for top in 0..garden.depth {
    for left in 0..garden.width {
      var trial = copy garden
      trial.beds[0].area = area(left, top, now.width(), now.depth())
      with_path = area(left - 2, top - 2, now.width() + 4, now.depth() + 4)
      if garden.beds[1..].any(other => other.area.meets(with_path)) { continue }

      judged = judge(trial, 0)
      var is_allowed = judged.status is not :misplaced(_)
      for i in 0..sunny.size {
        if sunny[i] and judge(trial, i + 1).status is not :sunny { is_allowed = false }
      }

      if is_allowed {
        allowed.push(Candidate { area: trial.beds[0].area, steps: judged.dimmest.steps })
      }
    }
  }

  allowed.sort_by(place => (place.area.left - now.left).abs() + (place.area.top - now.top).abs())
  allowed.sort_by(place => -place.steps)
  var best = List<Area>()
  for place in allowed {
    if best.size < 3 and not best.any(better => better.meets(place.area)) { best.push(place.area) }
  }

  best
}

test "the suggestions are those that judging every place would give" (seed: u64) {
  set_time_limit(120s)
  var garden = samples.random_yard(seed)

  // One month each keeps this quick. The search's longer seasons are tested above.
  for edit each in garden.beds { each.season.last = each.season.first }
  expect suggest(garden, 0).map(each => each.area) == plain_suggestions(garden)
}

test "it's the bed that was asked about that gets the places" (seed: u64) {
  garden = samples.random_yard(seed)
  reversed = Plan { ..garden, beds: garden.beds.reversed() }
  expect suggest(reversed, garden.beds.size - 1) == suggest(garden, 0)
}

test "no harmless place is passed over when the other beds have no sun to spare" (seed: u64) {
  set_time_limit(120s)
  var garden = samples.crowded_yard(seed)
  for edit each in garden.beds { each.season.last = each.season.first }

  garden.beds[0].trellis = plan.Trellis { side: :top, height: 300, leaves: samples.summer }
  for other in 1..garden.beds.size {
    garden.beds[other].target = max(judge(without_trellis(garden, 0), other).dimmest.steps, 1)
  }

  expect suggest(garden, 0).map(each => each.area) == plain_suggestions(garden)
}
