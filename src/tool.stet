// Drawing something new. Its numbers are only a start, since its form opens next.
import ./grid { Area, Cell }
import ./pick { Pick }
import ./plan { Bed, Crown, Kind, Obstacle, Plan }
import ./shadow { units_per_cell }
import ./sun

pub table Tool | title: Str {
  house        | "House"
  fence        | "Fence"
  tree         | "Tree"
  bed          | "Bed"
}

// The area between where the drawing began and the cursor. A fence is a straight line, and a tree
// spreads out from its trunk. Returns none if it would pass the end of the map.
pub fn Tool.outline(self, start: Cell, cursor: Cell) -> Area? {
  (across, down) = ((cursor.x - start.x).abs(), (cursor.y - start.y).abs())
  match self {
    :house | :bed => Area.between(start, cursor)
    :fence if across >= down => Area.between(start, Cell { x: cursor.x, y: start.y })
    :fence => Area.between(start, Cell { x: start.x, y: cursor.y })
    :tree => Area.around(start, 2 * max(across, down) + 1)
  }
}

fn Tool.unused_name(self, garden: Plan) -> Text {
  names = garden.obstacles.map(each => each.name) + garden.beds.map(each => each.name)
  var name = Text(@title), number = 1
  while names.any(taken => taken == name) {
    number += 1
    name = "{@title} {number}"
  }

  name
}

fn add_obstacle(edit garden: Plan, name: Str, kind: Kind, area: Area, cells_high: Int) -> Pick {
  // allow(slow-guard): it checks one short name.
  garden.obstacles.push(Obstacle { name, kind, area, height: cells_high * units_per_cell })
  :obstacle(garden.obstacles.size - 1)
}

pub fn Tool.add(self, edit garden: Plan, area: Area) -> Pick {
  name = @unused_name(garden)
  season = garden.growing_season()
  match self {
    :house => add_obstacle(edit garden, name, :house, area, 20)
    :fence => add_obstacle(edit garden, name, :fence, area, 6)
    :tree => add_obstacle(
      edit garden,
      name,
      :tree(Crown { clearance: 6 * units_per_cell, leaves: season }),
      area,
      25,
    )
    :bed => {
      // allow(slow-guard): it checks one short name.
      garden.beds.push(Bed { name, area, season, target: 6 * sun.steps_per_hour })
      :bed(garden.beds.size - 1)
    }
  }
}
