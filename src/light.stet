// Adds up the sun that each cell gets.
import ./calendar { Day }
import ./grid { Area, Cell }
import ./plan { Plan }
import ./shadow { Shadow, Solid }
import ./sun { Ray }

pub spec fn is_shaded(solids: [Solid], ray: Ray, cell: Cell) -> Bool {
  any solid in solids { solid.shadow(ray).covers(cell) }
}

// A cell's daily total is the steps of daylight, less one for each step at which anything shades
// it.
pub spec fn sun_steps(garden: Plan, day: Day, cell: Cell) -> Int {
  rays = garden.site.rays(day)
  rays.size - rays.count(ray => is_shaded(garden.solids(day.month), ray, cell))
}

// The shadows at one time step.
pub type Shade { shadows: List<Shadow> }

pub fn Shade.cast(solids: [Solid], ray: Ray) -> Shade {
  claim every cell: Cell { result.covers(cell) == is_shaded(solids, ray, cell) }

  Shade { shadows: solids.map(solid => solid.shadow(ray)) }
}

pub fn Shade.covers(self, cell: Cell) -> Bool { @shadows.any(each => each.covers(cell)) }

fn Shade.within(self, area: Area) -> Shade {
  claim every cell: Cell {
    if area.has(cell) { result.covers(cell) == @covers(cell) }
  }

  Shade { shadows: @shadows.filter(each => each.may_reach(area)) }
}

// The shadows at each step of a day at which the sun is up.
pub type Daylight { pub readonly steps: List<Shade> }

pub fn Daylight.of(garden: Plan, day: Day) -> Daylight {
  claim every cell: Cell { result.total(cell) == sun_steps(garden, day, cell) }

  solids = garden.solids(day.month)
  Daylight { steps: garden.site.rays(day).map(ray => Shade.cast(solids, ray)) }
}

pub fn Daylight.total(self, cell: Cell) -> Int { @steps.count(shade => not shade.covers(cell)) }

// Leaves out shadows that fall elsewhere, which makes it quicker to ask about this area's cells.
pub fn Daylight.within(self, area: Area) -> Daylight {
  claim every cell: Cell {
    if area.has(cell) { result.total(cell) == @total(cell) }
  }

  Daylight { steps: @steps.map(shade => shade.within(area)) }
}
