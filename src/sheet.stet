// The sheet of measurements that the gardener takes outside.
import ./grid { Area }
import ./plan { Bed, Obstacle, Plan, Side }
import ./sun
import ./verdict { Verdict, judge }

// The distance from one side of a bed, straight out to a fence or else to the edge of the yard.
data Tape { side: Side, cells: Int, fence: Obstacle? }

// The cells between this side of the bed and the fence, if a tape that's square to the side meets
// it.
fn gap(bed: Area, side: Side, fence: Area) -> Size? {
  shares_rows = fence.top <= bed.bottom and bed.top <= fence.bottom
  shares_columns = fence.left <= bed.right and bed.left <= fence.right
  match side {
    :left if shares_rows => Size.of(bed.left - fence.right - 1)
    :right if shares_rows => Size.of(fence.left - bed.right - 1)
    :top if shares_columns => Size.of(bed.top - fence.bottom - 1)
    :bottom if shares_columns => Size.of(fence.top - bed.bottom - 1)
    else => none
  }
}

fn gap_to_edge(bed: Area, side: Side, yard: Area) -> Int {
  match side {
    :left => bed.left - yard.left
    :right => yard.right - bed.right
    :top => bed.top - yard.top
    :bottom => yard.bottom - bed.bottom
  }
}

// The shortest tape from either side. A fence is easier to find than an edge, so it's used if any
// lies that way.
fn measure(garden: Plan, bed: Area, sides: [Side; 2]) -> Tape {
  var tapes = List<Tape>()
  for side in sides {
    tapes.push(Tape { side, cells: gap_to_edge(bed, side, garden.yard()), fence: none })
    for obstacle in garden.obstacles {
      if obstacle.kind is :fence and gap(bed, side, obstacle.area) is some(cells) {
        tapes.push(Tape { side, cells, fence: obstacle })
      }
    }
  }

  tapes.min_by(tape => (tape.fence is none, tape.cells)) else panic("the yard has edges")
}

fn side_title(garden: Plan, side: Side) -> Text {
  "{garden.site.compass_point(side.bearing)} side ({side.name} on the map)"
}

fn tape_line(garden: Plan, bed: Area, tape: Tape) -> Text {
  length = garden.units.length(if tape.side is :left | :right { bed.depth() } else { bed.width() })
  landmark = if tape.fence is some(fence) { "{fence.name}" } else { "the yard's edge" }

  "Its {length} {side_title(garden, tape.side)} is {garden.units.length(tape.cells)} from {landmark}."
}

fn bed_lines(garden: Plan, bed: Bed, judged: Verdict) -> List<Text> {
  if judged.status is :misplaced(_) { return ["It can't be built here, so move it first."] }

  var lines: List<Text> = [
    tape_line(garden, bed.area, measure(garden, bed.area, [:left, :right])),
    tape_line(garden, bed.area, measure(garden, bed.area, [:top, :bottom])),
  ]

  if bed.trellis is some(trellis) {
    height = garden.units.height(trellis.height)
    lines.push("A trellis {height} tall stands along its {side_title(garden, trellis.side)}.")
  }

  needs = "It needs {sun.hours(bed.target)} a day, {bed.season.title()}."
  lines.push(
    "{needs} Its dimmest cell gets {sun.hours(judged.dimmest.steps)} on {judged.dimmest.day.title()}."
  )
  lines
}

pub fn lines(garden: Plan) -> List<Text> {
  size = garden.size_title(garden.yard())
  var sheet: List<Text> = [
    "A yard of {size} at {garden.site.latitude_title()}. The top of the map faces {garden.site.compass_point(0)}.",
  ]

  sheet.push(
    if garden.beds.is_empty() {
      "There are no beds yet."
    } else {
      "Measure to the near face of a fence."
    }
  )
  for which, bed in garden.beds {
    judged = judge(garden, which)
    sheet.push("")
    sheet.push("{bed.name}, {garden.size_title(bed.area)}: {judged.status.title()}")
    for line in bed_lines(garden, bed, judged) { sheet.push("  {line}") }
  }

  sheet
}
