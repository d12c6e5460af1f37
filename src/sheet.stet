// The sheet of measurements that the gardener takes outside.
import ./grid { Area }
import ./plan { Bed, Obstacle, Plan, Side }
import ./sun
import ./verdict { Verdict, judge }

// The distance from one side of a bed, straight out to a wall, which is a fence or a house, or else
// to the edge of the yard.
data Tape { side: Side, cells: Int, wall: Obstacle? }

fn Tape.is_to_fence(self) -> Bool { @wall is some(wall) and wall.kind is :fence }

// The grid line that the tape is hooked on, which is the wall's near face or the yard's edge.
spec fn Tape.start(self, garden: Plan) -> Int {
  match @side {
    :left => if @wall is some(wall) { wall.area.right + 1 } else { 0 }
    :right => if @wall is some(wall) { wall.area.left } else { garden.width }
    :top => if @wall is some(wall) { wall.area.bottom + 1 } else { 0 }
    :bottom => if @wall is some(wall) { wall.area.top } else { garden.depth }
  }
}

// Whether the tape, pulled into the yard from there, ends at this side of the bed.
spec fn Tape.ends_at(self, garden: Plan, bed: Area) -> Bool {
  match @side {
    :left => @start(garden) + @cells == bed.left
    :right => @start(garden) - @cells == bed.right + 1
    :top => @start(garden) + @cells == bed.top
    :bottom => @start(garden) - @cells == bed.bottom + 1
  }
}

// Whether it's a fence or a house that a walk of `cells` or less, straight out from this side,
// would come to.
spec fn is_wall_within(obstacle: Obstacle, bed: Area, side: Side, cells: Int) -> Bool {
  wall = obstacle.area
  is_level = max(wall.top, bed.top) <= min(wall.bottom, bed.bottom)
  is_in_line = max(wall.left, bed.left) <= min(wall.right, bed.right)
  obstacle.kind is :fence | :house and match side {
    :left => is_level and bed.left - cells <= wall.right + 1 <= bed.left
    :right => is_level and bed.right < wall.left <= bed.right + 1 + cells
    :top => is_in_line and bed.top - cells <= wall.bottom + 1 <= bed.top
    :bottom => is_in_line and bed.bottom < wall.top <= bed.bottom + 1 + cells
  }
}

// Whether the gardener can lay it: what it's hooked on is in the plan and straight out from the
// bed, and no fence or house is in the way.
spec fn Tape.can_be_laid(self, garden: Plan, bed: Area) -> Bool {
  @cells >= 0
    and (if @wall is some(wall) {
      garden.obstacles.has(wall) and is_wall_within(wall, bed, @side, @cells)
    })
    and (every other in garden.obstacles { not is_wall_within(other, bed, @side, @cells - 1) })
}

// Whether a fence is this far straight out from this side, with no fence or house that's nearer.
spec fn reaches_fence(garden: Plan, bed: Area, side: Side, cells: Int) -> Bool {
  (any wall in garden.obstacles {
    wall.kind is :fence and is_wall_within(wall, bed, side, cells)
  }) and (every other in garden.obstacles { not is_wall_within(other, bed, side, cells - 1) })
}

// The cells between this side of the bed and the wall, if a tape that's square to the side meets
// it.
fn gap(bed: Area, side: Side, wall: Area) -> Size? {
  shares_rows = wall.top <= bed.bottom and bed.top <= wall.bottom
  shares_columns = wall.left <= bed.right and bed.left <= wall.right
  match side {
    :left if shares_rows => Size.of(bed.left - wall.right - 1)
    :right if shares_rows => Size.of(wall.left - bed.right - 1)
    :top if shares_columns => Size.of(bed.top - wall.bottom - 1)
    :bottom if shares_columns => Size.of(wall.top - bed.bottom - 1)
    else => none
  }
}

fn gap_to_edge(bed: Area, side: Side, yard: Area) -> Int {
  match side {
    :left => bed.left - yard.left
    :right => yard.right - bed.right
    :top => bed.top - yard.top
    :bottom => yard.bottom - bed.bottom
  }
}

// The tape from one side, to the nearest wall that way or else to the edge. A house that's beyond
// the edge may be somebody else's, so the tape stops at the edge.
fn tape_from(garden: Plan, bed: Area, side: Side) -> Tape {
  claim result.side == side and result.ends_at(garden, bed)
  claim if garden.yard().holds(bed) { result.can_be_laid(garden, bed) }
  claim result.is_to_fence() or result.cells <= gap_to_edge(bed, side, garden.yard())
  claim every cells: Size {
    if reaches_fence(garden, bed, side, cells) { result.is_to_fence() and result.cells == cells }
  }

  to_edge = Tape { side, cells: gap_to_edge(bed, side, garden.yard()), wall: none }
  var tape = to_edge
  for at, obstacle in garden.obstacles {
    invariant if tape.wall is some(wall) {
      garden.obstacles.has(wall) and is_wall_within(wall, bed, side, tape.cells)
    }

    invariant if tape.wall is none {
      every passed in garden.obstacles[..at] {
        not is_wall_within(passed, bed, side, 2 * grid.reach)
      }
    }

    invariant every passed in garden.obstacles[..at] {
      not is_wall_within(passed, bed, side, tape.cells - 1)
    }

    invariant tape.is_to_fence() or every passed in garden.obstacles[..at] {
      passed.kind is not :fence or not is_wall_within(passed, bed, side, tape.cells)
    }

    if obstacle.kind is :tree(_) { continue }
    cells = gap(bed, side, obstacle.area) else continue

    // A fence that's exactly as near as a house's wall isn't behind that house.
    if tape.wall is none
        or (cells, obstacle.kind is not :fence) < (tape.cells, not tape.is_to_fence()) {
      tape = Tape { side, cells, wall: obstacle }
    }
  }

  if tape.is_to_fence() or tape.cells < to_edge.cells { tape } else { to_edge }
}

// The shorter tape from either side, except that one to a fence is used if there is one.
fn measure(garden: Plan, bed: Area, sides: [Side; 2]) -> Tape {
  // No fence that a tape could reach is passed over, but for one that's as near or nearer.
  claim every side in sides {
    every cells: Size {
      if reaches_fence(garden, bed, side, cells) { result.is_to_fence() and result.cells <= cells }
    }
  }

  (first, second) = (tape_from(garden, bed, sides[0]), tape_from(garden, bed, sides[1]))
  if (not second.is_to_fence(), second.cells) < (not first.is_to_fence(), first.cells) {
    second
  } else {
    first
  }
}

// The order in which things were drawn never changes a distance, or the side that it's taken from.
pub proof fn order_is_ignored(one: Plan, other: Plan, bed: Area, sides: [Side; 2]) {
  require one.yard() == other.yard(), one.yard().holds(bed)
  require is_permutation(one.obstacles, other.obstacles)
  claim measure(one, bed, sides).side == measure(other, bed, sides).side
  claim measure(one, bed, sides).cells == measure(other, bed, sides).cells

  // Each side has the same tape in both plans. The prover only needs to be told of one.
  same_tape(one, other, bed, sides[0])
  same_tape(one, other, bed, sides[1])
}

proof fn same_tape(one: Plan, other: Plan, bed: Area, side: Side) {
  require one.yard() == other.yard(), one.yard().holds(bed)
  require is_permutation(one.obstacles, other.obstacles)

  spec first = tape_from(one, bed, side)
  spec second = tape_from(other, bed, side)
  claim first.is_to_fence() == second.is_to_fence() and first.cells == second.cells
}

// The two tapes that place a bed, across the map and down it.
fn tapes_to(garden: Plan, bed: Area) -> (Tape, Tape) {
  spec across = result.0
  spec down = result.1

  // The bed's place is the only one where a bed of its size would meet the ends of both.
  claim every built: Area {
    if built.width() == bed.width() and built.depth() == bed.depth() {
      (across.ends_at(garden, built) and down.ends_at(garden, built)) == (built == bed)
    }
  }

  claim if garden.yard().holds(bed) {
    across.can_be_laid(garden, bed) and down.can_be_laid(garden, bed)
  }

  (measure(garden, bed, [:left, :right]), measure(garden, bed, [:top, :bottom]))
}

fn side_title(garden: Plan, side: Side) -> Text {
  "{garden.site.compass_point(side.bearing)} side ({side.name} on the map)"
}

fn tape_line(garden: Plan, bed: Area, tape: Tape) -> Text {
  length = garden.units.length(if tape.side is :left | :right { bed.depth() } else { bed.width() })
  landmark = if tape.wall is some(wall) { "{wall.name}" } else { "the yard's edge" }

  "Its {length} {side_title(garden, tape.side)} is {garden.units.length(tape.cells)} from {landmark}."
}

fn bed_lines(garden: Plan, bed: Bed, judged: Verdict) -> List<Text> {
  claim if judged.status is not :misplaced(_) {
    result.size >= 2
      and result[0] == tape_line(garden, bed.area, tapes_to(garden, bed.area).0)
      and result[1] == tape_line(garden, bed.area, tapes_to(garden, bed.area).1)
  }

  if judged.status is :misplaced(_) { return ["It can't be built here, so move it first."] }

  (across, down) = tapes_to(garden, bed.area)
  var lines: List<Text> = [tape_line(garden, bed.area, across), tape_line(garden, bed.area, down)]

  if bed.trellis is some(trellis) {
    height = garden.units.height(trellis.height)
    var line = "A trellis {height} tall stands along its {side_title(garden, trellis.side)}"
    if not trellis.leaves.is_same_as(bed.season) { line.add(", in leaf {trellis.leaves.title()}") }
    lines.push("{line}.")
  }

  needs = "It needs {sun.hours(bed.target)} a day, {bed.season.title()}."
  lines.push(
    "{needs} Its dimmest cell gets {sun.hours(judged.dimmest.steps)} on {judged.dimmest.day.title()}."
  )
  lines
}

pub fn lines(garden: Plan) -> List<Text> {
  size = garden.size_title(garden.yard())
  var sheet: List<Text> = [
    "A yard of {size} at {garden.site.latitude_title()}. The top of the map faces {garden.site.compass_point(0)}.",
  ]

  sheet.push(
    if garden.beds.is_empty() {
      "There are no beds yet."
    } else {
      "Measure to the near face of a fence."
    }
  )
  for which, bed in garden.beds {
    judged = judge(garden, which)
    sheet.push("")
    mark = if bed.is_built { ", already built" } else { "" }
    sheet.push("{bed.name}, {garden.size_title(bed.area)}: {judged.status.title()}{mark}")
    for line in bed_lines(garden, bed, judged) { sheet.push("  {line}") }
  }

  sheet
}
