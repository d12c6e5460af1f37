// Finds the brightest places for a bed. A search ranks every place in the yard, and then
// verdict.stet judges the best of them, so what a suggestion promises doesn't rest on the search.
part proofs/suggest

import ./calendar { Day }
import ./grid { Area, Cell }
import ./light { Daylight, sun_steps }
import ./lit_steps { LitSteps }
import ./plan { Bed, Plan }
import ./sun
import ./verdict { Verdict, is_sunny, judge }

const max_suggestions = 3

pub data Suggestion { area: Area, verdict: Verdict }

// The steps at which the bed's dimmest cell is lit by both, with the bed's corner at (left, top).
fn dimmest_at(yard: [List<LitSteps>], bed: [List<LitSteps>], left: Int, top: Int) -> Int {
  var lowest = sun.steps_per_day
  for y, row in bed {
    ground = yard[top + y][left..]
    for x, own in row { lowest = min(lowest, ground[x].shared_with(own).count()) }
  }

  lowest
}

// A free place, and the sun that the bed's dimmest cell would get there on its worst day.
data Candidate { area: Area, steps: Int }

// Whether the bed, turned as it is, would fit here: in the yard, clear of obstacles, and with two
// cells to walk on between it and each other bed.
spec fn is_free(garden: Plan, which: Int, area: Area) -> Bool {
  require 0 <= which < garden.beds.size

  area.width() == garden.beds[which].area.width()
    and area.depth() == garden.beds[which].area.depth()
    and garden.yard().holds(area)
    and (every obstacle in garden.obstacles { not obstacle.ground().meets(area) })
    and (every index, other in garden.beds { index == which or not other.area.meets(area, gap: 2) })
}

fn free_areas(garden: Plan, which: Size) -> List<Area> {
  require which < garden.beds.size
  claim every area: Area { result.has(area) == is_free(garden, which, area) }

  like = garden.beds[which].area
  var areas = List<Area>()
  for top in 0..max(garden.depth - like.depth() + 1, 0) {
    for left in 0..max(garden.width - like.width() + 1, 0) {
      invariant every area: Area {
        areas.has(area)
          == (is_free(garden, which, area)
            and (area.top < top or (area.top == top and area.left < left)))
      }

      area = Area.at(left, top, like.width(), like.depth()) else panic("the yard is on the map")
      is_taken = garden.obstacles.any(obstacle => obstacle.ground().meets(area))
        or garden.is_near_another_bed(which, area)
      if not is_taken { areas.push(area) }
    }
  }

  areas
}

// The free places, brightest first, and among equals the nearest to where the bed is now.
//
// The bed's own trellis moves with it, so it shades the same cells of the bed wherever that goes.
// Its shade is worked out once, and laid over the shade of everything else at each place.
fn ranked_candidates(garden: Plan, which: Size) -> List<Candidate> {
  require which < garden.beds.size
  claim every each in result { is_free(garden, which, each.area) }
  claim every area: Area {
    if is_free(garden, which, area) {
      any each in result { each.area == area }
    }
  }

  bed = garden.beds[which]
  alone = Plan { ..garden, obstacles: [], beds: [bed] }
  var others = copy garden
  _ = others.beds.remove(which)

  areas = free_areas(garden, which)
  var candidates = areas.map(area => Candidate { area, steps: sun.steps_per_day })
  for day in bed.season.days() {
    yard = Daylight.of(others, day).lit_steps(garden.yard())
    own = Daylight.of(alone, day).lit_steps(bed.area)
    for edit each in candidates {
      each.steps = min(each.steps, dimmest_at(yard, own, each.area.left, each.area.top))
    }
  }

  candidates.sorted_by(each => {
    (-each.steps, (each.area.left - bed.area.left).abs() + (each.area.top - bed.area.top).abs())
  })
}

fn moved(garden: Plan, which: Size, area: Area) -> Plan {
  require which < garden.beds.size
  claim result
    == Plan { ..garden, beds: garden.beds.with_item_at(which, Bed { ..garden.beds[which], area }) }

  var after = copy garden
  after.beds[which].area = area
  after
}

fn without_trellis(garden: Plan, which: Size) -> Plan {
  require which < garden.beds.size
  claim result == Plan {
    ..garden,
    beds: garden.beds.with_item_at(which, Bed { ..garden.beds[which], trellis: none }),
  }

  var after = copy garden
  after.beds[which].trellis = none
  after
}

// Whether each of the other beds that would be sunny without this one's trellis is sunny with it.
spec fn spoils_no_bed(garden: Plan, which: Size) -> Bool {
  require which < garden.beds.size

  every other in 0..garden.beds.size {
    if other != which and is_sunny(without_trellis(garden, which), other) {
      is_sunny(garden, other)
    }
  }
}

// Whether the other beds that are sunny with this one at `from` are still sunny with it at `to`.
spec fn keeps_sunny(garden: Plan, which: Size, from: Area, to: Area) -> Bool {
  require which < garden.beds.size

  every other in 0..garden.beds.size {
    if other != which and is_sunny(moved(garden, which, from), other) {
      is_sunny(moved(garden, which, to), other)
    }
  }
}

// A cell of another bed, and a day on which the trellis left it short of that bed's target.
data WeakCell { bed: Size, cell: Cell, day: Day }

// Whether it's a cell and a day of another bed, which is sunny without this one's trellis.
spec fn WeakCell.matters_in(self, garden: Plan, which: Size) -> Bool {
  require which < garden.beds.size

  @bed != which
    and @bed < garden.beds.size
    and garden.beds[@bed].area.has(@cell)
    and garden.beds[@bed].season.has(@day.month)
    and is_sunny(without_trellis(garden, which), @bed)
}

// The same, at whichever free place this bed is.
spec fn WeakCell.always_matters_in(self, garden: Plan, which: Size) -> Bool {
  require which < garden.beds.size

  every area: Area {
    if is_free(garden, which, area) { @matters_in(moved(garden, which, area), which) }
  }
}

// It looks at one cell on one day, so it's much quicker than judging the beds.
fn WeakCell.is_short_in(self, garden: Plan) -> Bool {
  Daylight.of(garden, @day).total(@cell) < garden.beds[@bed].target
}

// The dimmest cell of a bed that would be sunny but for this one's trellis.
fn spoiled_cell(garden: Plan, which: Size) -> WeakCell? {
  require which < garden.beds.size
  claim (result is none) == spoils_no_bed(garden, which)
  claim if result is some(weak) { weak.matters_in(garden, which) }

  bare = without_trellis(garden, which)
  if bare == garden { return none }
  for other in 0..garden.beds.size {
    if other == which { continue }
    judged = judge(garden, other)
    if judged.status is not :sunny and judge(bare, other).status is :sunny {
      return WeakCell { bed: other, cell: judged.dimmest.cell, day: judged.dimmest.day }
    }
  }

  none
}

// Whether the bed's trellis would spoil no other bed from this area. A cell that's spoiled from one
// place is usually spoiled from many, so those are kept in `weak_cells` and tried first.
fn is_harmless(garden: Plan, which: Size, area: Area, edit weak_cells: List<WeakCell>) -> Bool {
  proved require which < garden.beds.size, is_free(garden, which, area)
  proved require every weak in weak_cells { weak.always_matters_in(garden, which) }
  claim every weak in weak_cells { weak.always_matters_in(garden, which) }
  claim result == spoils_no_bed(moved(garden, which, area), which)
  claim if result {
    every elsewhere: Area { keeps_sunny(garden, which, elsewhere, area) }
  } by {
    no_place_is_kinder(garden, which, area)
  }

  trial = moved(garden, which, area)
  if weak_cells.first_where(each => each.is_short_in(trial)) is some(short) {
    proof short_cell_spoils(trial, which, short)
    return false
  }

  spoiled = spoiled_cell(trial, which) else return true
  proof matters_from_anywhere(garden, which, spoiled, area)
  weak_cells.push(spoiled)
  false
}

// The best places for a bed that don't overlap each other, brightest first.
pub fn suggest(garden: Plan, which: Size) -> List<Suggestion> {
  require which < garden.beds.size
  claim every each in result {
    each.verdict == judge(moved(garden, which, each.area), which)
  }

  claim every each in result {
    is_free(garden, which, each.area) and each.verdict.status is not :misplaced(_)
  }

  claim every each in result { spoils_no_bed(moved(garden, which, each.area), which) }

  // No other bed is left shady that would be sunny with this one in some other place.
  claim every each in result {
    every elsewhere: Area { keeps_sunny(garden, which, elsewhere, each.area) }
  }

  claim result.size <= 3
  claim every i, each in result {
    every better in result[..i] { not better.area.meets(each.area) }
  }

  // There are fewer than three only if no other place would do.
  claim every area: Area {
    if result.size < 3
        and is_free(garden, which, area)
        and spoils_no_bed(moved(garden, which, area), which) {
      any each in result { each.area.meets(area) }
    }
  }

  candidates = ranked_candidates(garden, which)
  var chosen = List<Suggestion>(), weak_cells = List<WeakCell>()
  for at, candidate in candidates {
    invariant passes_over_none(garden, which, candidates[..at], chosen)

    area = candidate.area
    if chosen.size == max_suggestions { break }
    if chosen.any(better => better.area.meets(area)) { continue }
    if is_harmless(garden, which, area, edit weak_cells) {
      chosen.push(Suggestion { area, verdict: judge(moved(garden, which, area), which) })
    }
  }

  chosen
}
