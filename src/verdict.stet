// Decides whether a bed is sunny.
import ./calendar { Day }
import ./grid { Area, Cell, Coordinate }
import ./light { Daylight, sun_steps }
import ./plan { Bed, Plan }

// The sun that one cell gets on one day.
pub data Reading { steps: Int, day: Day, cell: Cell }

fn dimmest_in_row(daylight: Daylight, day: Day, area: Area, y: Coordinate) -> Reading {
  claim result.day == day and result.cell.y == y and area.left <= result.cell.x <= area.right
  claim result.steps == daylight.total(result.cell)
  claim every x: Coordinate {
    if area.left <= x <= area.right { result.steps <= daylight.total(Cell { x, y }) }
  }

  totals = daylight.row_totals(area, y)
  column = totals.find_min_by(steps => steps) else panic("an area has columns")
  prove every x: Coordinate {
    if area.left <= x <= area.right { totals[x - area.left] == daylight.total(Cell { x, y }) }
  }

  Reading { steps: totals[column], day, cell: Cell { x: area.left + column, y } }
}

fn dimmest_on(garden: Plan, area: Area, day: Day) -> Reading {
  claim result.day == day and area.has(result.cell)
  claim result.steps == sun_steps(garden, day, result.cell)
  claim every cell: Cell {
    if area.has(cell) { result.steps <= sun_steps(garden, day, cell) }
  }

  daylight = Daylight.of(garden, day).within(area)
  readings =
    List.filled_by(area.depth(), row => dimmest_in_row(daylight, day, area, area.top + row))
  prove every cell: Cell {
    if area.has(cell) {
      readings[cell.y - area.top].steps <= daylight.total(Cell { x: cell.x, y: cell.y })
    }
  }

  readings.min_by(reading => reading.steps) else panic("an area has rows")
}

// Whether it's a true reading of the bed's dimmest cell, on the worst day of its season.
pub spec fn Reading.is_dimmest_of(self, garden: Plan, bed: Bed) -> Bool {
  bed.season.has(@day.month)
    and bed.area.has(@cell)
    and @steps == sun_steps(garden, @day, @cell)
    and every day: Day {
      every cell: Cell {
        if bed.season.has(day.month) and bed.area.has(cell) {
          @steps <= sun_steps(garden, day, cell)
        }
      }
    }
}

fn dimmest(garden: Plan, bed: Bed) -> Reading {
  claim result.is_dimmest_of(garden, bed)

  readings = bed.season.days().map(day => dimmest_on(garden, bed.area, day))
  readings.min_by(reading => reading.steps) else panic("a season has days")
}

// Why a bed can't be built where it is.
pub type Clash = outside_the_yard | overlaps(Text)

pub fn clash(garden: Plan, which: Size) -> Clash? {
  area = garden.beds[which].area
  if not garden.yard().holds(area) { return :outside_the_yard }
  if garden.obstacles.first_where(obstacle => obstacle.ground().meets(area)) is some(obstacle) {
    return :overlaps(obstacle.name)
  }

  for index, other in garden.beds {
    if index != which and other.area.meets(area) { return :overlaps(other.name) }
  }

  none
}

pub type Status = sunny | too_shady | misplaced(Clash)

pub data Verdict { status: Status, dimmest: Reading }

pub spec fn meets_its_target(garden: Plan, bed: Bed) -> Bool {
  every day: Day {
    every cell: Cell {
      if bed.season.has(day.month) and bed.area.has(cell) {
        sun_steps(garden, day, cell) >= bed.target
      }
    }
  }
}

// Judges the bed at position `which` in the plan.
pub fn judge(garden: Plan, which: Size) -> Verdict {
  require which < garden.beds.size
  spec judged = garden.beds[which]

  claim if result.status is :sunny { meets_its_target(garden, judged) }
  claim if result.status is :too_shady { not meets_its_target(garden, judged) }
  claim (result.status is :misplaced(_)) == not is_buildable(garden, which)
  claim (result.status is :sunny) == is_sunny(garden, which)
  claim result.dimmest.is_dimmest_of(garden, judged)

  bed = garden.beds[which]
  reading = dimmest(garden, bed)
  status: Status = if clash(garden, which) is some(reason) {
    :misplaced(reason)
  } else if reading.steps >= bed.target {
    :sunny
  } else {
    :too_shady
  }

  Verdict { status, dimmest: reading }
}

pub spec fn is_buildable(garden: Plan, which: Int) -> Bool {
  require 0 <= which < garden.beds.size

  area = garden.beds[which].area
  garden.yard().holds(area)
    and (every obstacle in garden.obstacles { not obstacle.ground().meets(area) })
    and (every index, other in garden.beds { index == which or not other.area.meets(area) })
}

pub spec fn is_sunny(garden: Plan, which: Int) -> Bool {
  opaque

  require 0 <= which < garden.beds.size

  is_buildable(garden, which) and meets_its_target(garden, garden.beds[which])
}

pub fn Status.title(self) -> Text {
  claim (result == "sunny") == (self is :sunny)

  match self {
    :sunny => "sunny"
    :too_shady => "too shady"
    :misplaced(:outside_the_yard) => "outside the yard"
    :misplaced(:overlaps(name)) => "overlaps {name}"
  }
}
