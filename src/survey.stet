// Works out the sun in a yard once, so that a search can quickly find a bed's hours in any layout.
//
// What can't move is cast on the ground. An unbuilt bed's trellis casts the same shape wherever the
// bed goes, so that's kept for each way that it can face, and laid over the ground when it's
// needed.
import ./calendar { Day, sampled_days }
import ./grid { Area }
import ./light { Daylight }
import ./lit_steps { LitSteps }
import ./plan { Bed, Plan }
import ./sun

// Where a bed is, and how many quarter turns it has had from the way that it's drawn.
pub data Spot { area: Area, quarters: Size = 0 }

// A spot for each bed of a plan. A bed that has none is left out, and so is its trellis.
pub type Spots = List<Spot?>

pub fn Spot.given_to(self, bed: Bed) -> Bed {
  Bed { ..bed, area: @area, trellis: bed.trellis.map(trellis => trellis.turned(@quarters)) }
}

// An area's width and depth after some quarter turns.
pub fn turned_size(area: Area, quarters: Int) -> (Int, Int) {
  if quarters % 2 == 0 { (area.width(), area.depth()) } else { (area.depth(), area.width()) }
}

// The different ways that the bed can face and still fit in the yard, each at the yard's corner.
pub fn facings(garden: Plan, bed: Bed) -> List<Spot> {
  is_square = bed.area.width() == bed.area.depth()
  count = if bed.trellis is not none { 4 } else if is_square { 1 } else { 2 }
  var spots = List<Spot>()
  for quarters in 0..count {
    (width, depth) = turned_size(bed.area, quarters)
    if Area.at(0, 0, width, depth) is some(area) and garden.yard().holds(area) {
      spots.push(Spot { area, quarters })
    }
  }

  spots
}

// The columns of one row that a trellis shades at one step, counted from its bed's left side.
data Strip { step: u8, low: i16, high: i16 }

// A trellis's strips on one day, for each row from a yard's depth above its bed to as far below. It
// has no rows if it's out of leaf.
type Strips = List<List<Strip>>

fn strips_of(garden: Plan, bed: Bed, day: Day) -> Strips {
  screen = bed.foliage(day.month) else return []
  var rows = List.filled(2 * garden.depth, List<Strip>())
  for step, ray in garden.site.rays(day) {
    cast = screen.shadow(ray)
    for row, edit strips in rows {
      columns = cast.columns(row - garden.depth)
      (low, high) = (max(columns.low, -garden.width), min(columns.high, garden.width))
      if low <= high {
        strips.push(Strip { step: u8(step), low: i16(low), high: i16(high) })
      }
    }
  }

  rows
}

// An unbuilt bed that has a trellis, and its strips after each number of quarter turns.
data Screen { which: Size, facing: List<Strips> }

fn Screen.of(garden: Plan, which: Size, day: Day) -> Screen {
  bed = garden.beds[which]
  var facing: List<Strips> = List.filled(4, [])
  for spot in facings(garden, bed) {
    facing[spot.quarters] = strips_of(garden, spot.given_to(bed), day)
  }

  Screen { which, facing }
}

// The light on one day. `ground` has the yard's rows, with no unbuilt bed in it.
pub type Survey { pub readonly day: Day, ground: List<List<LitSteps>>, screens: List<Screen> }

// A survey for each sampled day that's in some bed's season.
pub fn surveys(garden: Plan) -> List<Survey> {
  sampled_days
    .filter(day => garden.beds.any(bed => bed.season.has(day.month)))
    .map(day => Survey.of(garden, day))
}

fn Survey.of(garden: Plan, day: Day) -> Survey {
  var screens = List<Screen>()
  for which, bed in garden.beds {
    if not bed.is_built and bed.foliage(day.month) is not none {
      screens.push(Screen.of(garden, which, day))
    }
  }

  Survey {
    day,
    ground: Daylight.of(garden.without_unbuilt_beds(), day).lit_steps(garden.yard()),
    screens,
  }
}

// The steps that a cell of the yard gets, unless an unbuilt bed's trellis shades it.
pub fn Survey.on_ground(self, x: Size, y: Size) -> Int { @ground[y][x].count() }

// The steps that the area's dimmest cell gets, with the beds at these spots. It's all in the yard.
// `work` goes up by about the number of cells and strips that were looked at.
pub fn Survey.dimmest(self, area: Area, spots: Spots, edit work: Int) -> Int {
  var lowest = sun.steps_per_day, row = List<LitSteps>()
  for y in area.top..=area.bottom {
    work += area.width() + spots.size
    row.clear()
    row.extend(@ground[y][area.left..area.right + 1])
    for screen in @screens {
      spot = spots[screen.which] else continue
      strips = screen.facing[spot.quarters][y - spot.area.top + @ground.size]
      work += darken(edit row, strips, spot.area.left - area.left)
    }

    for lit in row { lowest = min(lowest, lit.count()) }
  }

  lowest
}

// Returns the work that it took.
fn darken(edit row: [LitSteps], strips: [Strip], offset: Int) -> Int {
  var work = strips.size
  for strip in strips {
    (from, to) = (max(offset + strip.low, 0), min(offset + strip.high + 1, row.size))
    for x in from..to { row[x].remove(strip.step) }
    work += max(to - from, 0)
  }

  work
}
