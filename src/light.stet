// Adds up the sun that each cell gets.
import ./calendar { Day }
import ./grid { Area, Cell, Coordinate }
import ./lit_steps { LitSteps }
import ./plan { Plan }
import ./shadow { Shadow, Solid }
import ./sun { Ray }

pub spec fn is_shaded(solids: [Solid], ray: Ray, cell: Cell) -> Bool {
  any solid in solids { solid.shadow(ray).covers(cell) }
}

// A cell's daily total is the steps of daylight, less one for each step at which anything shades
// it.
pub spec fn sun_steps(garden: Plan, day: Day, cell: Cell) -> Int {
  rays = garden.site.rays(day)
  solids = garden.standing(day.month)
  rays.size - rays.count(ray => is_shaded(solids, ray, cell))
}

// The shadows at one time step.
pub type Shade { shadows: List<Shadow> }

pub fn Shade.cast(solids: [Solid], ray: Ray) -> Shade {
  claim every cell: Cell { result.covers(cell) == is_shaded(solids, ray, cell) }

  Shade { shadows: solids.map(solid => solid.shadow(ray)) }
}

pub fn Shade.covers(self, cell: Cell) -> Bool { @shadows.any(each => each.covers(cell)) }

// Sets `lit` to 1 for each cell of a row that no shadow covers, from `left` on, and to 0 for the
// rest.
pub fn Shade.light_row(self, left: Coordinate, y: Coordinate, edit lit: [u8]) {
  require left + lit.size <= grid.reach + 1
  claim every i, flag in lit {
    flag == if @covers(Cell { x: left + i, y }) { 0 } else { 1 }
  }

  lit.fill(1)
  for each in @shadows {
    columns = each.columns(y)
    (from, to) = (max(columns.low - left, 0), min(columns.high + 1 - left, lit.size))
    if from < to { lit[from..to].fill(0) }
  }
}

fn Shade.within(self, area: Area) -> Shade {
  claim every cell: Cell {
    if area.has(cell) { result.covers(cell) == @covers(cell) }
  }

  Shade { shadows: @shadows.filter(each => each.may_reach(area)) }
}

// The shadows at each step of a day at which the sun is up.
pub type Daylight { pub readonly steps: List<Shade> }

pub fn Daylight.of(garden: Plan, day: Day) -> Daylight {
  claim every cell: Cell { result.total(cell) == sun_steps(garden, day, cell) }

  solids = garden.solids(day.month)
  Daylight { steps: garden.site.rays(day).map(ray => Shade.cast(solids, ray)) }
}

pub fn Daylight.total(self, cell: Cell) -> Int { @steps.count(shade => not shade.covers(cell)) }

// The totals for one of the area's rows. It's much quicker than asking about each cell.
pub fn Daylight.row_totals(self, area: Area, y: Coordinate) -> List<Int> {
  claim result.size == area.width()
  claim every i, steps in result { steps == @total(Cell { x: area.left + i, y }) }

  var totals = List.filled(area.width(), 0), lit = List.filled(area.width(), u8(0))
  for shade in @steps {
    shade.light_row(area.left, y, edit lit)
    add_each(edit totals, lit)
  }

  totals
}

fn add_each(edit totals: [Int], amounts: [u8]) {
  require totals.size == amounts.size
  claim every i, total in totals { total == (old totals)[i] + amounts[i] }

  for i, amount in amounts { totals[i] += amount }
}

// Leaves out shadows that fall elsewhere, which makes it quicker to ask about this area's cells.
pub fn Daylight.within(self, area: Area) -> Daylight {
  claim every cell: Cell {
    if area.has(cell) { result.total(cell) == @total(cell) }
  }

  Daylight { steps: @steps.map(shade => shade.within(area)) }
}

// The area's rows, with the steps at which each cell is lit.
pub fn Daylight.lit_steps(self, area: Area) -> List<List<LitSteps>> {
  nearby = @within(area)
  var lit = List.filled(area.width(), u8(0))
  List.filled_by(area.depth(), row => {
    var cells = List.filled(area.width(), LitSteps.dark())
    for step, shade in nearby.steps {
      shade.light_row(area.left, area.top + row, edit lit)
      for x, flag in lit { cells[x].add_if(step, flag) }
    }

    cells
  })
}

// Whether `steps` is the cell's total on the worst of these days.
pub spec fn is_worst_total(steps: Int, garden: Plan, days: [Day], cell: Cell) -> Bool {
  (every day in days { steps <= sun_steps(garden, day, cell) })
    and (any day in days { steps == sun_steps(garden, day, cell) })
}

// Each cell's total on the worst of some days.
pub type SunMap { pub readonly area: Area, rows: List<List<Int>> }
  claim @rows.size == @area.depth() and every row in @rows { row.size == @area.width() }

pub fn SunMap.of(garden: Plan, days: [Day], area: Area) -> SunMap {
  require not days.is_empty()
  claim result.area == area
  claim every cell: Cell { (result.at(cell) is not none) == area.has(cell) }
  claim every cell: Cell {
    if area.has(cell) {
      result.at(cell) is some(steps) and is_worst_total(steps, garden, days, cell)
    }
  }

  var map = SunMap.of_day(garden, days[0], area)
  for i in 1..days.size { map.lower_to(SunMap.of_day(garden, days[i], area)) }

  map
}

fn SunMap.total(self, cell: Cell) -> Int { @rows[cell.y - @area.top][cell.x - @area.left] }

fn SunMap.of_day(garden: Plan, day: Day, area: Area) -> SunMap {
  claim result.area == area
  claim every cell: Cell {
    if area.has(cell) { result.total(cell) == sun_steps(garden, day, cell) }
  }

  daylight = Daylight.of(garden, day).within(area)
  SunMap {
    area,
    rows: List.filled_by(area.depth(), row => daylight.row_totals(area, area.top + row)),
  }
}

fn SunMap.lower_to(edit self, other: SunMap) {
  require other.area == @area
  claim @area == old @area
  claim every cell: Cell {
    if @area.has(cell) {
      @total(cell) == min((old self).total(cell), other.total(cell))
    }
  }

  for y, edit row in @rows { lower_each(edit row, other.rows[y]) }
}

fn lower_each(edit totals: [Int], limits: [Int]) {
  require totals.size == limits.size
  claim every i, total in totals { total == min((old totals)[i], limits[i]) }

  for i, limit in limits { totals[i] = min(totals[i], limit) }
}

// Returns none outside the map's area.
pub fn SunMap.at(self, cell: Cell) -> Int? {
  if @area.has(cell) { @total(cell) } else { none }
}

// Making obstacles or trellises taller never adds sun to any cell on any day.
pub proof fn taller_never_adds_sun(before: Plan, after: Plan, day: Day, cell: Cell) {
  require after.is_raised_from(before)
  claim sun_steps(after, day, cell) <= sun_steps(before, day, cell)

  plan.every_solid_is_raised(before, after, day.month)
  shaded_steps_stay(
    before.standing(day.month),
    after.standing(day.month),
    before.site.rays(day),
    cell,
  )
}

proof fn shaded_steps_stay(before: [Solid], after: [Solid], rays: [Ray], cell: Cell) {
  require shadow.are_raised(before, after)
  claim rays.count(ray => is_shaded(before, ray, cell))
    <= rays.count(ray => is_shaded(after, ray, cell))

  if rays.last() is some(last) {
    shade_stays(before, after, last, cell)
    shaded_steps_stay(before, after, rays[..rays.size - 1], cell)
  }
}

proof fn shade_stays(before: [Solid], after: [Solid], ray: Ray, cell: Cell) {
  require shadow.are_raised(before, after)
  claim if is_shaded(before, ray, cell) { is_shaded(after, ray, cell) }

  if before.first_where(solid => solid.shadow(ray).covers(cell)) is some(lower)
      and after.first_where(solid => solid.is_raised_from(lower)) is some(higher) {
    shadow.taller_covers_as_much(lower, higher, ray, cell)
  }
}
