// Finds the brightest places for a bed. A search ranks every place in the yard, and then
// verdict.stet judges the best of them, so what a suggestion promises doesn't rest on the search.
import ./grid { Area }
import ./light { Daylight }
import ./plan { Plan }
import ./sun
import ./verdict { Verdict, judge }

const max_suggestions = 3

// The cells that are left to walk on between a suggested place and the other beds.
const path_width = 2

pub data Suggestion { area: Area, verdict: Verdict }

// A bit for each step of a day's daylight, which is set if a cell is lit then.
type LitSteps = [u64; 4]

fn lit_steps(daylight: Daylight, area: Area) -> List<List<LitSteps>> {
  nearby = daylight.within(area)
  var lit = List.filled(area.width(), u8(0))
  List.filled_by(area.depth(), row => {
    var cells: List<LitSteps> = List.filled(area.width(), [0; 4])
    for step, shade in nearby.steps {
      shade.light_row(area.left, area.top + row, edit lit)
      for x, flag in lit { cells[x][step / 64] |= u64(flag) << (step % 64) }
    }

    cells
  })
}

// The steps at which the bed's dimmest cell is lit by both, with the bed's corner at (left, top).
fn dimmest_at(yard: [List<LitSteps>], bed: [List<LitSteps>], left: Int, top: Int) -> Int {
  var lowest = sun.steps_per_day
  for y, row in bed {
    ground = yard[top + y][left..]
    for x, own in row {
      var steps = 0
      for word in 0..4 { steps += (ground[x][word] & own[word]).count_ones() }
      lowest = min(lowest, steps)
    }
  }

  lowest
}

data Place { area: Area, steps: Int }

// The places that are clear of obstacles, with a path between them and the beds.
fn free_areas(garden: Plan, like: Area) -> List<Area> {
  var areas = List<Area>()
  for top in 0..=garden.depth - like.depth() {
    for left in 0..=garden.width - like.width() {
      area = Area.at(left, top, like.width(), like.depth()) else panic("the yard is on the map")
      is_taken = garden.obstacles.any(obstacle => obstacle.ground().meets(area))
        or garden.beds.any(bed => bed.area.meets(area, gap: path_width))
      if not is_taken { areas.push(area) }
    }
  }

  areas
}

// The free places, brightest first, and among equals the nearest to where the bed is now.
//
// The bed's own trellis moves with it, so it shades the same cells of the bed wherever that goes.
// Its shade is worked out once, and laid over the shade of everything else at each place.
fn ranked_places(garden: Plan, which: Size) -> List<Place> {
  bed = garden.beds[which]
  alone = Plan { ..garden, obstacles: [], beds: [bed] }
  var others = copy garden
  _ = others.beds.remove(which)

  var places = free_areas(others, bed.area).map(area => Place { area, steps: sun.steps_per_day })
  for day in bed.season.days() {
    yard = lit_steps(Daylight.of(others, day), garden.yard())
    own = lit_steps(Daylight.of(alone, day), bed.area)
    for edit place in places {
      place.steps = min(place.steps, dimmest_at(yard, own, place.area.left, place.area.top))
    }
  }

  places.sorted_by(place => {
    (-place.steps, (place.area.left - bed.area.left).abs() + (place.area.top - bed.area.top).abs())
  })
}

fn moved(garden: Plan, which: Size, area: Area) -> Plan {
  require which < garden.beds.size
  claim result.beds.size == garden.beds.size

  var after = copy garden
  after.beds[which].area = area
  after
}

// The other beds that are sunny now, which this one's trellis could spoil.
fn beds_at_risk(garden: Plan, which: Size) -> List<Size> {
  var at_risk = List<Size>()
  if garden.beds[which].trellis is none { return at_risk }
  for other in 0..garden.beds.size {
    if other != which and judge(garden, other).status is :sunny { at_risk.push(other) }
  }

  at_risk
}

// The best places for a bed that don't overlap each other, brightest first. None of them would
// leave a bed too shady that's sunny now.
pub fn suggest(garden: Plan, which: Size) -> List<Suggestion> {
  require which < garden.beds.size
  claim every each in result {
    each.verdict == judge(moved(garden, which, each.area), which)
  }

  at_risk = beds_at_risk(garden, which)
  var chosen = List<Suggestion>()
  for place in ranked_places(garden, which) {
    if chosen.size == max_suggestions { break }
    if chosen.any(better => better.area.meets(place.area)) { continue }

    trial = moved(garden, which, place.area)
    if at_risk.all(other => judge(trial, other).status is :sunny) {
      chosen.push(Suggestion { area: place.area, verdict: judge(trial, which) })
    }
  }

  chosen
}
