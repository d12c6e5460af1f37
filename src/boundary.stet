// The fences that run all the way along the yard's sides, just outside its edges.
import ./grid { Area }
import ./plan { Obstacle, Plan, Side, YardSide }
import ./shadow { Height }

table fence_name(side: Side) -> Str {
  :top    => "Top fence"
  :right  => "Right fence"
  :bottom => "Bottom fence"
  :left   => "Left fence"
}

fn strip(garden: Plan, side: Side) -> Area {
  side.of(Area { left: -1, top: -1, right: garden.width, bottom: garden.depth })
}

fn side_of(garden: Plan, obstacle: Obstacle) -> Side? {
  if obstacle.kind is not :fence { return none }
  Side.all.first_where(side => strip(garden, side) == obstacle.area)
}

pub fn heights(garden: Plan) -> List<Height> {
  garden.obstacles.filter_map(each => side_of(garden, each).map(_ => each.height))
}

// Gives them all this height, and builds any that are missing. A height of 0 removes them.
pub fn rebuild(edit garden: Plan, height: Height) {
  claim if height > 0 and (every lower in heights(old garden) { lower <= height }) {
    garden.is_raised_from(old garden)
  }

  // Everything keeps its name and its place.
  claim if height > 0 {
    every before in (old garden).obstacles {
      any after in garden.obstacles { after.name == before.name and after.area == before.area }
    }
  }

  if height == 0 {
    garden.obstacles = garden.obstacles.filter(each => side_of(garden, each) is none)
    return
  }

  built = garden.obstacles.filter_map(each => side_of(garden, each))
  garden.obstacles = garden.obstacles.map(each => {
    if side_of(garden, each) is none { each } else { Obstacle { ..each, height } }
  })

  for side in Side.all {
    if built.has(side) { continue }

    // allow(slow-guard): it checks one short name.
    garden.obstacles.push(Obstacle {
      name: fence_name(side),
      kind: :fence,
      area: strip(garden, side),
      height,
    })
  }
}

// Resizes the yard, and keeps these fences on its edges.
pub fn resize(edit garden: Plan, width: YardSide, depth: YardSide) {
  sides = garden.obstacles.map(each => side_of(garden, each))
  (garden.width, garden.depth) = (width, depth)
  for i, found in sides {
    if found is some(side) { garden.obstacles[i].area = strip(garden, side) }
  }
}
