// What the gardener has drawn, and the solids that it stands for in each month.
import json { Json }
import ./calendar { Month, Months }
import ./grid { Area, Cell }
import ./shadow { Footprint, Height, Solid, units_per_cell }
import ./sun { Bearing, Ray, Site }
import ./units { Units }

// A name is printed, so it mustn't be able to control the terminal.
pub type Name = Text where is_name(it), "can't be blank or have control characters"

fn is_name(text: Str) -> Bool {
  not text.is_empty() and not text.chars.any(char => char.is_unsafe_to_print())
}

// `clearance` is the height of the lowest branches.
pub data Crown { clearance: Height, leaves: Months }

pub type Kind = house | fence | tree(Crown)

// A tree's area is the spread of its crown.
pub data Obstacle { name: Name, kind: Kind, area: Area, height: Height }
  where kind.lowest_height() <= height, "a tree can't be lower than its lowest branches"

pub fn Kind.lowest_height(self) -> Height {
  if self is :tree(crown) { crown.clearance } else { 0 }
}

// The ground that it takes up. For a tree, that's just the trunk.
pub fn Obstacle.ground(self) -> Area {
  if @kind is :tree(_) { Area.between(@area.middle(), @area.middle()) } else { @area }
}

// Whether it's a tree whose crown is over this cell.
pub fn Obstacle.spreads_over(self, cell: Cell) -> Bool {
  overhead = Ray { step: 0, right: 0, down: 0 }
  @kind is :tree(_)
    and @area.has(cell)
    and Solid { footprint: Footprint.round(@area), height: 0 }.shadow(overhead).covers(cell)
}

// What stands on the ground all year.
fn Obstacle.body(self) -> Solid {
  Solid { footprint: Footprint.square(@ground()), height: @height }
}

pub fn Obstacle.foliage(self, month: Month) -> Solid? {
  :tree(crown) = @kind else return none
  if not crown.leaves.has(month) { return none }
  Solid { footprint: Footprint.round(@area), base: crown.clearance, height: @height }
}

pub table Side | bearing: Bearing {
  top          | 0
  right        | 90
  bottom       | 180
  left         | 270
}

// The area's cells along this side.
pub fn Side.of(self, area: Area) -> Area {
  match self {
    :top => Area { ..area, bottom: area.top }
    :right => Area { ..area, left: area.right }
    :bottom => Area { ..area, top: area.bottom }
    :left => Area { ..area, right: area.left }
  }
}

// It stands along one side of a bed, and casts shade in the months when the beans cover it.
pub data Trellis { side: Side, height: Height, leaves: Months }

// After some quarter turns of its bed, clockwise.
pub fn Trellis.turned(self, quarters: Int) -> Trellis {
  claim result.side.bearing == (@side.bearing + 90 * quarters).floor_mod(360)
  claim result.height == @height and result.leaves == @leaves

  Trellis { ..self, side: Side.all[(Int(@side) + quarters).floor_mod(Side.all.size)] }
}

const trellis_thickness = units_per_cell / 5

// The sun that a bed needs each day, in time steps.
pub type Target = Int where 1 <= it <= sun.steps_per_day

pub data Bed {
  name: Name,
  area: Area,
  season: Months,
  target: Target,
  trellis: Trellis? = none,
  is_built: Bool = false,
}

// Whether it's a strip along the whole of the area's edge on this side, within the outermost cells.
spec fn runs_along(strip: Footprint, side: Side, area: Area) -> Bool {
  cells = Footprint.square(side.of(area))
  whole = Footprint.square(area)
  strip.bevel == 0
    and cells.left <= strip.left < strip.right <= cells.right
    and cells.top <= strip.top < strip.bottom <= cells.bottom
    and (strip.left == whole.left or side is :right)
    and (strip.right == whole.right or side is :left)
    and (strip.top == whole.top or side is :bottom)
    and (strip.bottom == whole.bottom or side is :top)
}

pub fn Bed.foliage(self, month: Month) -> Solid? {
  // A trellis in leaf casts its shade from the side where the map draws it, at its full height.
  claim (result is not none) == (@trellis is some(drawn) and drawn.leaves.has(month))
  claim if result is some(screen) and @trellis is some(drawn) {
    runs_along(screen.footprint, drawn.side, @area)
      and screen.base == 0
      and screen.height == drawn.height
  }

  trellis = try @trellis
  if not trellis.leaves.has(month) { return none }

  whole = Footprint.square(@area)
  footprint = match trellis.side {
    :top => Footprint { ..whole, bottom: whole.top + trellis_thickness }
    :right => Footprint { ..whole, left: whole.right - trellis_thickness }
    :bottom => Footprint { ..whole, top: whole.bottom - trellis_thickness }
    :left => Footprint { ..whole, right: whole.left + trellis_thickness }
  }

  Solid { footprint, height: trellis.height }
}

// In cells. A yard this large has as much room again beyond it for the neighbors.
pub const max_yard_side = grid.reach / 2

pub type YardSide = Int where 1 <= it <= max_yard_side

pub data Plan {
  site: Site,
  units: Units = :feet,
  width: YardSide,
  depth: YardSide,
  obstacles: List<Obstacle> = [],
  beds: List<Bed> = [],
}

pub Plan is Json { is_saved = true }

// A bare yard that fits on a small terminal.
pub fn Plan.new() -> Plan {
  Plan { site: Site { latitude: 4000, north: 0 }, width: 24, depth: 18 }
}

pub fn Plan.growing_season(self) -> Months { calendar.growing_season(@site.latitude < 0) }

pub fn Plan.yard(self) -> Area {
  Area { left: 0, top: 0, right: @width - 1, bottom: @depth - 1 }
}

pub fn Plan.size_title(self, area: Area) -> Text {
  "{@units.length(area.width())} by {@units.length(area.depth())}"
}

// The cells that are left to walk on between a bed that the program places and the other beds.
pub const path_width = 2

pub fn Plan.is_near_another_bed(self, which: Size, area: Area) -> Bool {
  claim result
    == not every index, other in @beds { index == which or not other.area.meets(area, gap: 2) }

  for index, other in @beds {
    if index != which and other.area.meets(area, gap: path_width) { return true }
  }

  false
}

pub fn Plan.without_unbuilt_beds(self) -> Plan {
  Plan { ..self, beds: @beds.filter(bed => bed.is_built) }
}

// What `solids` returns, for proofs. They can't rely on a call that might run out of memory.
pub spec fn Plan.standing(self, month: Month) -> [Solid] {
  @obstacles.map(obstacle => obstacle.body())
    + @obstacles.filter_map(obstacle => obstacle.foliage(month))
    + @beds.filter_map(bed => bed.foliage(month))
}

// Everything that casts shade in this month.
pub fn Plan.solids(self, month: Month) -> List<Solid> {
  claim result == @standing(month)

  // Nothing that's drawn is left out, or made lower than it is.
  claim every obstacle in @obstacles {
    result.has(Solid { footprint: Footprint.square(obstacle.ground()), height: obstacle.height })
  }

  claim every obstacle in @obstacles {
    if obstacle.kind is :tree(crown) and crown.leaves.has(month) {
      result.has(Solid {
        footprint: Footprint.round(obstacle.area),
        base: crown.clearance,
        height: obstacle.height,
      })
    }
  }

  claim every bed in @beds {
    if bed.foliage(month) is some(screen) { result.has(screen) }
  }

  @obstacles.map(obstacle => obstacle.body())
    + @obstacles.filter_map(obstacle => obstacle.foliage(month))
    + @beds.filter_map(bed => bed.foliage(month))
}

spec fn Obstacle.is_raised_from(self, other: Obstacle) -> Bool {
  @kind == other.kind and @area == other.area and @height >= other.height
}

spec fn Bed.is_raised_from(self, other: Bed) -> Bool {
  lower = other.trellis else return true
  higher = @trellis else return false
  @area == other.area
    and higher.side == lower.side
    and higher.leaves == lower.leaves
    and higher.height >= lower.height
}

// Whether it has all of the other plan's obstacles and trellises, each as tall or taller. It may
// have more obstacles, as it does when the yard's fence gets a side that was missing.
pub spec fn Plan.is_raised_from(self, other: Plan) -> Bool {
  @site == other.site
    and @beds.size == other.beds.size
    and (every i, bed in @beds { bed.is_raised_from(other.beds[i]) })
    and (every lower in other.obstacles {
      any higher in @obstacles { higher.is_raised_from(lower) }
    })
}

pub proof fn every_solid_is_raised(before: Plan, after: Plan, month: Month) {
  require after.is_raised_from(before)
  claim shadow.are_raised(before.standing(month), after.standing(month))

  obstacles_are_raised(before.obstacles, after.obstacles, month)
}

proof fn obstacles_are_raised(before: [Obstacle], after: [Obstacle], month: Month) {
  require every lower in before {
    any higher in after { higher.is_raised_from(lower) }
  }

  claim shadow.are_raised(
    before.map(obstacle => obstacle.body()),
    after.map(obstacle => obstacle.body()),
  )
  claim shadow.are_raised(
    before.filter_map(obstacle => obstacle.foliage(month)),
    after.filter_map(obstacle => obstacle.foliage(month)),
  )

  if before.last() is some(lower)
      and after.first_where(each => each.is_raised_from(lower)) is some(higher) {
    obstacles_are_raised(before[..before.size - 1], after, month)
  }
}
