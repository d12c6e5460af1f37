// The shadow that one solid casts at one time step.
//
// A solid's footprint is convex, so its shadow is that footprint swept away from the sun. A point
// is inside such a shape if it's between the shape's ends along the normal of each side: across the
// map, down it, along both diagonals, and square to the sunlight. That takes whole numbers alone.
part proofs/shadow

import ./grid { Area, Cell, Coordinate }
import ./sun { Ray }

// Heights and outlines are in hundredths of a cell.
pub const units_per_cell = 100

pub const max_height = 1000 * units_per_cell

pub type Height = Int where 0 <= it <= max_height

const max_position = (grid.reach + 1) * units_per_cell

type Position = Int where -max_position <= it <= max_position

// A rectangle whose corners are cut off at 45°, `bevel` back along each side.
pub data Footprint {
  left: Position,
  top: Position,
  right: Position,
  bottom: Position,
  bevel: Position = 0,
}

pub fn Footprint.square(area: Area) -> Footprint {
  Footprint {
    left: area.left * units_per_cell,
    top: area.top * units_per_cell,
    right: (area.right + 1) * units_per_cell,
    bottom: (area.bottom + 1) * units_per_cell,
  }
}

// An octagon, which is a regular one if the area is a square.
pub fn Footprint.round(area: Area) -> Footprint {
  Footprint {
    ..Footprint.square(area),
    bevel: min(area.width(), area.depth()) * units_per_cell * 293 / 1000,
  }
}

// Whether it has this point, whose coordinates have been multiplied by `scale`.
spec fn Footprint.has(self, x: Int, y: Int, scale: Int) -> Bool {
  in_from_side = min(x - @left * scale, @right * scale - x)
  in_from_end = min(y - @top * scale, @bottom * scale - y)
  in_from_side >= 0 and in_from_end >= 0 and in_from_side + in_from_end >= @bevel * scale
}

// Fills its footprint from `base` up to `height` above the ground.
pub data Solid { footprint: Footprint, base: Height = 0, height: Height } where base <= height

// Whether this is the other solid, with its top where it was or higher.
pub spec fn Solid.is_raised_from(self, other: Solid) -> Bool {
  @footprint == other.footprint and @base == other.base and @height >= other.height
}

// Whether each of the solids is still there afterward, as tall or taller.
pub spec fn are_raised(before: [Solid], after: [Solid]) -> Bool {
  every lower in before {
    any higher in after { higher.is_raised_from(lower) }
  }
}

// It includes both ends, and is empty if `high` is below `low`.
pub data Span { low: Int, high: Int }

pub fn Span.has(self, value: Int) -> Bool { @low <= value <= @high }

fn Span.plus(self, offset: Int) -> Span { Span { low: @low + offset, high: @high + offset } }

fn Span.shared(self, other: Span) -> Span {
  Span { low: max(@low, other.low), high: min(@high, other.high) }
}

const no_columns = Span { low: 0, high: -1 }

// The coordinates that are in this span once they're multiplied by `factor`.
fn Span.divided(self, factor: Int) -> Span {
  claim every x: Coordinate { result.has(x) == (@low <= x * factor <= @high) }

  if factor > 0 {
    Span { low: -(-@low).floor_div(factor), high: @high.floor_div(factor) }
  } else if factor < 0 {
    Span { low: -@high.floor_div(-factor), high: (-@low).floor_div(-factor) }
  } else if @has(0) {
    Span { low: -grid.reach, high: grid.reach }
  } else {
    no_columns
  }
}

// The ground that `low..=high` shades along one axis, on which the ray's run is `run`. It's scaled
// by `sun.rise`, so that nothing is divided.
fn Solid.swept(self, low: Int, high: Int, run: Int) -> Span {
  if run >= 0 {
    Span { low: low * sun.rise - @height * run, high: high * sun.rise - @base * run }
  } else {
    Span { low: low * sun.rise - @base * run, high: high * sun.rise - @height * run }
  }
}

// Where the footprint lies on the axis that's square to the sunlight.
fn Footprint.sideways(self, ray: Ray) -> Span {
  cut = @bevel * min(ray.right.abs(), ray.down.abs())
  (a, b) = (@left * ray.down, @right * ray.down)
  (c, d) = (@top * ray.right, @bottom * ray.right)
  Span { low: min(a, b) - max(c, d) + cut, high: max(a, b) - min(c, d) - cut }
}

pub type Shadow { ray: Ray, across: Span, down: Span, sum: Span, difference: Span, sideways: Span }

pub fn Solid.shadow(self, ray: Ray) -> Shadow {
  Footprint { left, top, right, bottom, bevel } = @footprint
  Shadow {
    ray,
    across: @swept(left, right, ray.right),
    down: @swept(top, bottom, ray.down),
    sum: @swept(left + top + bevel, right + bottom - bevel, ray.right + ray.down),
    difference: @swept(left - bottom + bevel, right - top - bevel, ray.right - ray.down),
    sideways: @footprint.sideways(ray),
  }
}

fn center(coordinate: Coordinate) -> Int { coordinate * units_per_cell + units_per_cell / 2 }

// A cell is in the shadow if its center is.
pub fn Shadow.covers(self, cell: Cell) -> Bool {
  (x, y) = (center(cell.x), center(cell.y))
  @across.has(x * sun.rise)
    and @down.has(y * sun.rise)
    and @sideways.has(x * @ray.down - y * @ray.right)
    and @sum.has((x + y) * sun.rise)
    and @difference.has((x - y) * sun.rise)
}

// The cells that it covers in one row, from `covers` solved for x.
pub fn Shadow.columns(self, row: Coordinate) -> Span {
  claim every x: Coordinate { result.has(x) == @covers(Cell { x, y: row }) }

  y = center(row)
  if not @down.has(y * sun.rise) { return no_columns }

  upright = @across.shared(@sum.plus(-y * sun.rise)).shared(@difference.plus(y * sun.rise))
  slanted =
    @sideways.plus(y * @ray.right - center(0) * @ray.down).divided(units_per_cell * @ray.down)
  upright.plus(-center(0) * sun.rise).divided(units_per_cell * sun.rise).shared(slanted)
}

// A quick test, which is false only if the shadow misses the whole area.
pub fn Shadow.may_reach(self, area: Area) -> Bool {
  claim every cell: Cell {
    if area.has(cell) and @covers(cell) { result }
  }

  @across.low <= center(area.right) * sun.rise
    and center(area.left) * sun.rise <= @across.high
    and @down.low <= center(area.bottom) * sun.rise
    and center(area.top) * sun.rise <= @down.high
}

// Whether the ray from the cell's center is inside the solid at a height of `climb / parts`.
spec fn Solid.blocks(self, ray: Ray, cell: Cell, climb: Int, parts: Int) -> Bool {
  scale = sun.rise * parts
  x = center(cell.x) * scale + climb * ray.right
  y = center(cell.y) * scale + climb * ray.down
  @base * parts <= climb <= @height * parts and @footprint.has(x, y, scale)
}

// A cell never counts as lit while the line from its center to the sun passes through the solid.
pub proof fn blocked_ray_is_shaded(solid: Solid, ray: Ray, cell: Cell, climb: Int, parts: Int) {
  require parts > 0, solid.blocks(ray, cell, climb, parts)
  claim solid.shadow(ray).covers(cell)

  Footprint { left, top, right, bottom, bevel } = solid.footprint
  (x, y) = (center(cell.x), center(cell.y))
  (sum, difference) = (ray.right + ray.down, ray.right - ray.down)
  sweep_has(solid, left, right, ray.right, x, climb, parts)
  sweep_has(solid, top, bottom, ray.down, y, climb, parts)
  sweep_has(solid, left + top + bevel, right + bottom - bevel, sum, x + y, climb, parts)
  sweep_has(solid, left - bottom + bevel, right - top - bevel, difference, x - y, climb, parts)

  scale = sun.rise * parts
  (hit_x, hit_y) = (x * scale + climb * ray.right, y * scale + climb * ray.down)
  sideways_has(solid.footprint, ray, hit_x, hit_y, scale, x * ray.down - y * ray.right)
}

pub proof fn taller_covers_as_much(before: Solid, after: Solid, ray: Ray, cell: Cell) {
  require after.is_raised_from(before)
  claim if before.shadow(ray).covers(cell) { after.shadow(ray).covers(cell) }

  taller_sweeps_as_far(before, after, ray.right)
  taller_sweeps_as_far(before, after, ray.down)
  taller_sweeps_as_far(before, after, ray.right + ray.down)
  taller_sweeps_as_far(before, after, ray.right - ray.down)
}

proof fn taller_sweeps_as_far(before: Solid, after: Solid, run: Int) {
  require after.is_raised_from(before)
  claim if run >= 0 { after.height * run >= before.height * run }
  claim if run < 0 { after.height * run <= before.height * run }
}
