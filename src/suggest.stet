// Finds the brightest places for a bed. A search ranks every place in the yard, and then
// verdict.stet judges the best of them, so what a suggestion promises doesn't rest on the search.
import ./calendar { Day }
import ./grid { Area, Cell }
import ./light { Daylight, LitSteps, sun_steps }
import ./plan { Bed, Plan }
import ./sun
import ./verdict { Verdict, is_sunny, judge }

const max_suggestions = 3

pub data Suggestion { area: Area, verdict: Verdict }

// The steps at which the bed's dimmest cell is lit by both, with the bed's corner at (left, top).
fn dimmest_at(yard: [List<LitSteps>], bed: [List<LitSteps>], left: Int, top: Int) -> Int {
  var lowest = sun.steps_per_day
  for y, row in bed {
    ground = yard[top + y][left..]
    for x, own in row {
      var steps = 0
      for word in 0..4 { steps += (ground[x][word] & own[word]).count_ones() }
      lowest = min(lowest, steps)
    }
  }

  lowest
}

data Place { area: Area, steps: Int }

// Whether the bed, turned as it is, would fit here: in the yard, clear of obstacles, and with two
// cells to walk on between it and each other bed.
spec fn is_free(garden: Plan, which: Int, area: Area) -> Bool {
  require 0 <= which < garden.beds.size

  area.width() == garden.beds[which].area.width()
    and area.depth() == garden.beds[which].area.depth()
    and garden.yard().holds(area)
    and (every obstacle in garden.obstacles { not obstacle.ground().meets(area) })
    and (every index, other in garden.beds { index == which or not other.area.meets(area, gap: 2) })
}

fn free_areas(garden: Plan, which: Size) -> List<Area> {
  require which < garden.beds.size
  claim every area: Area { result.has(area) == is_free(garden, which, area) }

  like = garden.beds[which].area
  var areas = List<Area>()
  for top in 0..max(garden.depth - like.depth() + 1, 0) {
    for left in 0..max(garden.width - like.width() + 1, 0) {
      invariant every area: Area {
        areas.has(area)
          == (is_free(garden, which, area)
            and (area.top < top or (area.top == top and area.left < left)))
      }

      area = Area.at(left, top, like.width(), like.depth()) else panic("the yard is on the map")
      is_taken = garden.obstacles.any(obstacle => obstacle.ground().meets(area))
        or garden.is_near_another_bed(which, area)
      if not is_taken { areas.push(area) }
    }
  }

  areas
}

// The free places, brightest first, and among equals the nearest to where the bed is now.
//
// The bed's own trellis moves with it, so it shades the same cells of the bed wherever that goes.
// Its shade is worked out once, and laid over the shade of everything else at each place.
fn ranked_places(garden: Plan, which: Size) -> List<Place> {
  require which < garden.beds.size
  claim every place in result { is_free(garden, which, place.area) }
  claim every area: Area {
    if is_free(garden, which, area) {
      any place in result { place.area == area }
    }
  }

  bed = garden.beds[which]
  alone = Plan { ..garden, obstacles: [], beds: [bed] }
  var others = copy garden
  _ = others.beds.remove(which)

  areas = free_areas(garden, which)
  var places = areas.map(area => Place { area, steps: sun.steps_per_day })
  for day in bed.season.days() {
    yard = Daylight.of(others, day).lit_steps(garden.yard())
    own = Daylight.of(alone, day).lit_steps(bed.area)
    for edit place in places {
      place.steps = min(place.steps, dimmest_at(yard, own, place.area.left, place.area.top))
    }
  }

  places.sorted_by(place => {
    (-place.steps, (place.area.left - bed.area.left).abs() + (place.area.top - bed.area.top).abs())
  })
}

fn moved(garden: Plan, which: Size, area: Area) -> Plan {
  require which < garden.beds.size
  claim result
    == Plan { ..garden, beds: garden.beds.with_item_at(which, Bed { ..garden.beds[which], area }) }

  var after = copy garden
  after.beds[which].area = area
  after
}

fn without_trellis(garden: Plan, which: Size) -> Plan {
  require which < garden.beds.size
  claim result == Plan {
    ..garden,
    beds: garden.beds.with_item_at(which, Bed { ..garden.beds[which], trellis: none }),
  }

  var after = copy garden
  after.beds[which].trellis = none
  after
}

// Whether each of the other beds that would be sunny without this one's trellis is sunny with it.
spec fn spoils_no_bed(garden: Plan, which: Size) -> Bool {
  require which < garden.beds.size

  every other in 0..garden.beds.size {
    if other != which and is_sunny(without_trellis(garden, which), other) {
      is_sunny(garden, other)
    }
  }
}

// A cell of another bed, and a day on which the trellis left it short of that bed's target.
data WeakCell { bed: Size, cell: Cell, day: Day }

// Whether it's a cell and a day of another bed, which is sunny without this one's trellis.
spec fn WeakCell.matters_in(self, garden: Plan, which: Size) -> Bool {
  require which < garden.beds.size

  @bed != which
    and @bed < garden.beds.size
    and garden.beds[@bed].area.has(@cell)
    and garden.beds[@bed].season.has(@day.month)
    and is_sunny(without_trellis(garden, which), @bed)
}

// It looks at one cell on one day, so it's much quicker than judging the beds.
fn WeakCell.is_short_in(self, garden: Plan) -> Bool {
  Daylight.of(garden, @day).total(@cell) < garden.beds[@bed].target
}

// The dimmest cell of a bed that would be sunny but for this one's trellis.
fn spoiled_cell(garden: Plan, which: Size) -> WeakCell? {
  require which < garden.beds.size
  claim (result is none) == spoils_no_bed(garden, which)
  claim if result is some(weak) { weak.matters_in(garden, which) }

  bare = without_trellis(garden, which)
  if bare == garden { return none }
  for other in 0..garden.beds.size {
    if other == which { continue }
    judged = judge(garden, other)
    if judged.status is not :sunny and judge(bare, other).status is :sunny {
      return WeakCell { bed: other, cell: judged.dimmest.cell, day: judged.dimmest.day }
    }
  }

  none
}

// Whether the other beds that are sunny with this one at `from` are still sunny with it at `to`.
spec fn keeps_sunny(garden: Plan, which: Size, from: Area, to: Area) -> Bool {
  require which < garden.beds.size

  every other in 0..garden.beds.size {
    if other != which and is_sunny(moved(garden, which, from), other) {
      is_sunny(moved(garden, which, to), other)
    }
  }
}

// The best places for a bed that don't overlap each other, brightest first.
pub fn suggest(garden: Plan, which: Size) -> List<Suggestion> {
  require which < garden.beds.size
  claim every each in result {
    each.verdict == judge(moved(garden, which, each.area), which)
  }

  claim every each in result {
    is_free(garden, which, each.area) and each.verdict.status is not :misplaced(_)
  }

  claim every each in result { spoils_no_bed(moved(garden, which, each.area), which) }

  // No other bed is left shady that would be sunny with this one in some other place.
  claim every each in result {
    every elsewhere: Area { keeps_sunny(garden, which, elsewhere, each.area) }
  }

  claim result.size <= 3
  claim every i, each in result {
    every better in result[..i] { not better.area.meets(each.area) }
  }

  // There are fewer than three only if no other place would do.
  claim every area: Area {
    if result.size < 3
        and is_free(garden, which, area)
        and spoils_no_bed(moved(garden, which, area), which) {
      any each in result { each.area.meets(area) }
    }
  }

  places = ranked_places(garden, which)
  var chosen = List<Suggestion>(), weak_cells = List<WeakCell>()
  for at, place in places {
    invariant every each in chosen {
      every elsewhere: Area { keeps_sunny(garden, which, elsewhere, each.area) }
    }

    invariant every passed in places[..at] {
      if spoils_no_bed(moved(garden, which, passed.area), which) {
        any each in chosen { each.area.meets(passed.area) }
      }
    }

    invariant every weak in weak_cells {
      every area: Area {
        if is_free(garden, which, area) { weak.matters_in(moved(garden, which, area), which) }
      }
    }

    if chosen.size == max_suggestions { break }
    if chosen.any(better => better.area.meets(place.area)) { continue }

    // A cell that's spoiled from one place is usually spoiled from many.
    trial = moved(garden, which, place.area)
    if weak_cells.first_where(each => each.is_short_in(trial)) is some(short) {
      proof short_cell_spoils(trial, which, short)
      continue
    }

    if spoiled_cell(trial, which) is some(weak) {
      prove every area: Area {
        if is_free(garden, which, area) { weak.matters_in(moved(garden, which, area), which) }
      } by {
        matters_from_anywhere(garden, which, weak, place.area, area)
      }

      weak_cells.push(weak)
      continue
    }

    prove every elsewhere: Area { keeps_sunny(garden, which, elsewhere, place.area) } by {
      no_place_is_kinder(garden, which, elsewhere, place.area)
    }

    chosen.push(Suggestion { area: place.area, verdict: judge(trial, which) })
  }

  chosen
}

proof fn short_cell_spoils(garden: Plan, which: Size, weak: WeakCell) {
  require which < garden.beds.size, weak.matters_in(garden, which)
  require sun_steps(garden, weak.day, weak.cell) < garden.beds[weak.bed].target
  claim not spoils_no_bed(garden, which)
}

proof fn matters_from_anywhere(garden: Plan, which: Size, weak: WeakCell, from: Area, to: Area) {
  require which < garden.beds.size, is_free(garden, which, to)
  require weak.matters_in(moved(garden, which, from), which)
  claim weak.matters_in(moved(garden, which, to), which)

  before = without_trellis(moved(garden, which, from), which)
  bare_bed_spoils_nothing(before, without_trellis(moved(garden, which, to), which), which, to)
}

proof fn no_place_is_kinder(garden: Plan, which: Size, elsewhere: Area, area: Area) {
  require which < garden.beds.size, is_free(garden, which, area)
  require spoils_no_bed(moved(garden, which, area), which)
  claim keeps_sunny(garden, which, elsewhere, area)

  bare = without_trellis(moved(garden, which, area), which)
  bare_bed_spoils_nothing(moved(garden, which, elsewhere), bare, which, area)
}

// A bed with no trellis casts no shade, so it spoils no other bed if it's clear of them.
proof fn bare_bed_spoils_nothing(before: Plan, after: Plan, which: Size, area: Area) {
  require which < before.beds.size
  require every index, other in before.beds { index == which or not other.area.meets(area) }
  require after == Plan {
    ..before,
    beds: before.beds.with_item_at(which, Bed { ..before.beds[which], area, trellis: none }),
  }

  claim every other in 0..before.beds.size {
    if other != which and is_sunny(before, other) { is_sunny(after, other) }
  }

  prove every day: Day {
    every cell: Cell { sun_steps(before, day, cell) <= sun_steps(after, day, cell) }
  } by {
    no_cell_gains(after, before, day)
  }
}

proof fn no_cell_gains(before: Plan, after: Plan, day: Day) {
  require after.is_raised_from(before)
  claim every cell: Cell { sun_steps(after, day, cell) <= sun_steps(before, day, cell) } by {
    light.taller_never_adds_sun(before, after, day, cell)
  }
}
