import random
import ./verdict { judge }
import ./samples { area, bed, open_yard }

test "a bed faces four ways if it has a trellis, and fewer if they'd be the same or wouldn't fit" {
  (kale, expected): (Bed, List<Size>) = each(
    (bed("Kale", area(5, 5, 4, 4), :top), [0, 1, 2, 3]),
    (bed("Kale", area(5, 5, 8, 4)), [0, 1]),
    (bed("Kale", area(5, 5, 4, 4)), [0]),
    (bed("Kale", area(5, 5, 4, 19), :top), [1, 3]),
    (bed("Kale", area(-1000, 5, 2001, 4)), []),
  )

  expect facings(open_yard(), kale).map(spot => spot.quarters) == expected
}

test "wherever the unbuilt beds go, each bed gets the sun that a verdict gives it" (seed: u64) {
  garden = samples.crowded_yard(seed)
  var rng = random.new(seed), after = copy garden, spots: Spots = []
  for edit each in after.beds {
    var spot = Spot { area: each.area }
    if not each.is_built {
      spot = rng.choice(facings(garden, each)) else panic("a small bed fits")
      (right, down) =
        (rng.below(garden.width - spot.area.right), rng.below(garden.depth - spot.area.bottom))
      spot.area = spot.area.moved(right, down) else panic("it's in the yard")
    }

    spots.push(spot)
    each = spot.given_to(each)
  }

  days = surveys(garden)
  var work = 0
  for which, each in after.beds {
    if not garden.yard().holds(each.area) { continue }
    in_season = days.filter(survey => each.season.has(survey.day.month))
    expect in_season.map(survey => survey.dimmest(each.area, spots, edit work)).min()
      == judge(after, which).dimmest.steps
  }
}
