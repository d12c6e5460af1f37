// Adds up the sun that each cell gets.
import ./calendar { Day }
import ./grid { Area, Cell }
import ./plan { Plan }
import ./shadow { Shadow, Solid }
import ./sun { Ray }

pub spec fn is_shaded(solids: [Solid], ray: Ray, cell: Cell) -> Bool {
  any solid in solids { solid.shadow(ray).covers(cell) }
}

// A cell's daily total is the steps of daylight, less one for each step at which anything shades
// it.
pub spec fn sun_steps(garden: Plan, day: Day, cell: Cell) -> Int {
  rays = garden.site.rays(day)
  solids = garden.solids(day.month)
  rays.size - rays.count(ray => is_shaded(solids, ray, cell))
}

// The shadows at one time step.
pub type Shade { shadows: List<Shadow> }

pub fn Shade.cast(solids: [Solid], ray: Ray) -> Shade {
  claim every cell: Cell { result.covers(cell) == is_shaded(solids, ray, cell) }

  Shade { shadows: solids.map(solid => solid.shadow(ray)) }
}

pub fn Shade.covers(self, cell: Cell) -> Bool { @shadows.any(each => each.covers(cell)) }

fn Shade.within(self, area: Area) -> Shade {
  claim every cell: Cell {
    if area.has(cell) { result.covers(cell) == @covers(cell) }
  }

  Shade { shadows: @shadows.filter(each => each.may_reach(area)) }
}

// The shadows at each step of a day at which the sun is up.
pub type Daylight { pub readonly steps: List<Shade> }

pub fn Daylight.of(garden: Plan, day: Day) -> Daylight {
  claim every cell: Cell { result.total(cell) == sun_steps(garden, day, cell) }

  solids = garden.solids(day.month)
  Daylight { steps: garden.site.rays(day).map(ray => Shade.cast(solids, ray)) }
}

pub fn Daylight.total(self, cell: Cell) -> Int { @steps.count(shade => not shade.covers(cell)) }

// Leaves out shadows that fall elsewhere, which makes it quicker to ask about this area's cells.
pub fn Daylight.within(self, area: Area) -> Daylight {
  claim every cell: Cell {
    if area.has(cell) { result.total(cell) == @total(cell) }
  }

  Daylight { steps: @steps.map(shade => shade.within(area)) }
}

// Each cell's total on the worst of some days.
pub type SunMap { pub readonly area: Area, rows: List<List<Int>> }

pub fn SunMap.of(garden: Plan, days: [Day], area: Area) -> SunMap {
  require not days.is_empty()

  daylights = days.map(day => Daylight.of(garden, day).within(area))
  rows = List.filled_by(area.depth(), row => {
    y = area.top + row
    nearby = daylights.map(daylight => daylight.within(Area { ..area, top: y, bottom: y }))
    List.filled_by(area.width(), column => {
      totals = nearby.map(daylight => daylight.total(Cell { x: area.left + column, y }))
      totals.min() else panic("there's at least one day")
    })
  })

  SunMap { area, rows }
}

// Returns none outside the map's area.
pub fn SunMap.at(self, cell: Cell) -> Int? {
  if @area.has(cell) { @rows[cell.y - @area.top][cell.x - @area.left] } else { none }
}

// Making obstacles or trellises taller never adds sun to any cell on any day.
pub proof fn taller_never_adds_sun(before: Plan, after: Plan, day: Day, cell: Cell) {
  require after.is_raised_from(before)
  claim sun_steps(after, day, cell) <= sun_steps(before, day, cell)

  plan.every_solid_is_raised(before, after, day.month)
  shaded_steps_stay(before.solids(day.month), after.solids(day.month), before.site.rays(day), cell)
}

proof fn shaded_steps_stay(before: [Solid], after: [Solid], rays: [Ray], cell: Cell) {
  require shadow.are_raised(before, after)
  claim rays.count(ray => is_shaded(before, ray, cell))
    <= rays.count(ray => is_shaded(after, ray, cell))

  if rays.last() is some(last) {
    shade_stays(before, after, last, cell)
    shaded_steps_stay(before, after, rays[..rays.size - 1], cell)
  }
}

proof fn shade_stays(before: [Solid], after: [Solid], ray: Ray, cell: Cell) {
  require shadow.are_raised(before, after)
  claim if is_shaded(before, ray, cell) { is_shaded(after, ray, cell) }

  if before.first_where(solid => solid.shadow(ray).covers(cell)) is some(lower)
      and after.first_where(solid => solid.is_raised_from(lower)) is some(higher) {
    shadow.taller_covers_as_much(lower, higher, ray, cell)
  }
}
