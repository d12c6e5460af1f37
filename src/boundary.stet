// The fence round the yard. Each side of it may be in several pieces, as it is around a gate.
import ./grid { Area }
import ./plan { Obstacle, Plan, Side, YardSide }
import ./shadow { Height }
import ./typed { Refusal }

table fence_name(side: Side) -> Str {
  :top    => "Top fence"
  :right  => "Right fence"
  :bottom => "Bottom fence"
  :left   => "Left fence"
}

// A whole side as the form builds it, which takes in the corner cell at each end.
fn strip(garden: Plan, side: Side) -> Area {
  side.of(Area { left: -1, top: -1, right: garden.width, bottom: garden.depth })
}

// A piece is any fence that lies outside the yard with a long side against its edge.
fn side_of(garden: Plan, obstacle: Obstacle) -> Side? {
  if obstacle.kind is not :fence { return none }

  area = obstacle.area
  runs_across = area.width() >= area.depth() and area.left < garden.width and area.right >= 0
  runs_down = area.depth() >= area.width() and area.top < garden.depth and area.bottom >= 0
  if runs_across and area.bottom == -1 { return :top }
  if runs_down and area.left == garden.width { return :right }
  if runs_across and area.top == garden.depth { return :bottom }
  if runs_down and area.right == -1 { return :left }
  none
}

fn has_piece(garden: Plan, side: Side) -> Bool {
  garden.obstacles.any(each => side_of(garden, each) == side)
}

pub fn heights(garden: Plan) -> List<Height> {
  garden.obstacles.filter_map(each => side_of(garden, each).map(_ => each.height))
}

// The fence is even if every side has a piece, and they're all equally tall.
pub type OverallHeight = absent | even(Height) | uneven

pub fn overall_height(garden: Plan) -> OverallHeight {
  pieces = heights(garden)
  first = pieces.first() else return :absent
  is_all_round = Side.all.all(side => has_piece(garden, side))
  if is_all_round and pieces.all(piece => piece == first) { :even(first) } else { :uneven }
}

fn remove_pieces(edit garden: Plan) {
  garden.obstacles = garden.obstacles.filter(each => side_of(garden, each) is none)
}

fn level_pieces(edit garden: Plan, height: Height) {
  garden.obstacles = garden.obstacles.map(each => {
    if side_of(garden, each) is none { each } else { Obstacle { ..each, height } }
  })
}

fn build_bare_sides(edit garden: Plan, height: Height) {
  built = garden.obstacles.filter_map(each => side_of(garden, each))
  for side in Side.all {
    if built.has(side) { continue }

    // allow(slow-guard): it checks one short name.
    garden.obstacles.push(Obstacle {
      name: fence_name(side),
      kind: :fence,
      area: strip(garden, side),
      height,
    })
  }
}

// Leaves the yard with an even fence of this height.
pub fn enclose(edit garden: Plan, height: Height) {
  level_pieces(edit garden, height)
  build_bare_sides(edit garden, height)
}

// What a height in the yard's form does. A height of 0 removes the fence.
//
// One that would raise one piece and lower another is refused. She'd expect more shade from it, and
// could get less.
pub fn enclose_or_remove(edit garden: Plan, height: Height) {
  spec raises = any piece in heights(old garden) { piece < height }
  spec lowers = any piece in heights(old garden) { piece > height }

  claim fails == (raises and lowers)
  claim if fails { garden == old garden }
  claim if height > 0 and not lowers { garden.is_raised_from(old garden) }

  // Everything keeps its name and its place.
  claim if height > 0 {
    every before in (old garden).obstacles {
      any after in garden.obstacles { after.name == before.name and after.area == before.area }
    }
  }

  // No piece is passed over, and nothing is built along a side that had one.
  claim if succeeds {
    every each in garden.obstacles {
      if side_of(garden, each) is not none { height > 0 and each.height == height }
    }
  }

  claim every i, each in garden.obstacles {
    if i >= (old garden).obstacles.size {
      side_of(garden, each) is some(side) and not has_piece(old garden, side)
    }
  }

  pieces = heights(garden)
  if pieces.any(piece => piece < height)
      and pieces.first_where(piece => piece > height) is some(taller) {
    fail Refusal {
      message: "That lowers the {garden.units.height(taller)} side. Edit each side with e.",
    }
  }

  if height == 0 { remove_pieces(edit garden) } else { enclose(edit garden, height) }
}

// Where a piece goes when the yard gets this size. It moves with its edge, and an end that's in a
// corner moves with that. Only the right and bottom edges ever move.
fn refitted(garden: Plan, piece: Area, side: Side, width: YardSide, depth: YardSide) -> Area? {
  (wider, deeper) = (width - garden.width, depth - garden.depth)
  across = piece.width() + if piece.right == garden.width { wider } else { 0 }
  down = piece.depth() + if piece.bottom == garden.depth { deeper } else { 0 }
  match side {
    :top => Area.at(piece.left, piece.top, across, piece.depth())
    :bottom => Area.at(piece.left, depth, across, piece.depth())
    :left => Area.at(piece.left, piece.top, piece.width(), down)
    :right => Area.at(width, piece.top, piece.width(), down)
  }
}

// Resizes the yard, and keeps every piece on its edge.
pub fn resize(edit garden: Plan, width: YardSide, depth: YardSide) {
  claim if fails { garden == old garden }
  claim if succeeds {
    garden == Plan { ..old garden, width, depth, obstacles: garden.obstacles }
      and garden.obstacles.size == (old garden).obstacles.size
  }

  // No piece is left behind, and nothing else moves.
  claim if succeeds {
    every i, before in (old garden).obstacles {
      if side_of(old garden, before) is some(side) {
        side_of(garden, garden.obstacles[i]) == side
      } else {
        garden.obstacles[i] == before
      }
    }
  }

  var after = Plan { ..garden, width, depth }
  for i, piece in garden.obstacles {
    side = side_of(garden, piece) else continue
    refusal = Refusal { message: "That leaves no room for {piece.name} along the yard." }
    after.obstacles[i].area = refitted(garden, piece.area, side, width, depth) else fail refusal
    if side_of(after, after.obstacles[i]) != side { fail refusal }
  }

  garden = after
}
