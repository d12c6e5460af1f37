// One of the things in a plan.
import ./grid { Area, Cell }
import ./plan { Plan }
import ./shadow { Height }

pub type Pick = obstacle(Size) | bed(Size)

// What's on the ground at this cell. A bed is on top of an obstacle.
pub fn standing_at(garden: Plan, cell: Cell) -> Pick? {
  if garden.beds.find_last_where(bed => bed.area.has(cell)) is some(i) { return :bed(i) }
  :obstacle(try garden.obstacles.find_last_where(obstacle => obstacle.ground().has(cell)))
}

// The tree whose crown is over this cell.
pub fn tree_over(garden: Plan, cell: Cell) -> Pick? {
  :obstacle(try garden.obstacles.find_last_where(obstacle => obstacle.spreads_over(cell)))
}

// The beds, and then the obstacles.
pub fn all(garden: Plan) -> List<Pick> {
  List.filled_by(garden.beds.size, i => Pick.bed(i))
    + List.filled_by(garden.obstacles.size, i => Pick.obstacle(i))
}

pub fn Pick.area(self, garden: Plan) -> Area {
  match self {
    :obstacle(i) => garden.obstacles[i].area
    :bed(i) => garden.beds[i].area
  }
}

pub fn Pick.stands_on(self, garden: Plan, cell: Cell) -> Bool {
  match self {
    :obstacle(i) => garden.obstacles[i].ground().has(cell)
    :bed(i) => garden.beds[i].area.has(cell)
  }
}

pub fn Pick.place(self, edit garden: Plan, area: Area) {
  match self {
    :obstacle(i) => garden.obstacles[i].area = area
    :bed(i) => garden.beds[i].area = area
  }
}

// Gives it a quarter turn clockwise about its middle, unless that would pass the end of the map.
pub fn Pick.turn(self, edit garden: Plan) {
  area = @area(garden)
  (middle, width, depth) = (area.middle(), area.depth(), area.width())
  turned = Area.at(middle.x - (width - 1) / 2, middle.y - (depth - 1) / 2, width, depth) else return
  @place(edit garden, turned)
  if self is :bed(i) and edit garden.beds[i].trellis is some(trellis) {
    trellis = trellis.turned(1)
  }
}

pub fn Pick.name_in(self, garden: Plan) -> Text {
  match self {
    :obstacle(i) => garden.obstacles[i].name
    :bed(i) => garden.beds[i].name
  }
}

pub fn Pick.remove(self, edit garden: Plan) {
  match self {
    :obstacle(i) => _ = garden.obstacles.remove(i)
    :bed(i) => _ = garden.beds.remove(i)
  }
}

// An obstacle's height, or that of a bed's trellis.
pub spec fn Pick.height(self, garden: Plan) -> Height? {
  match self {
    :obstacle(i) => garden.obstacles.get(i)?.height
    :bed(i) => (try (try garden.beds.get(i)).trellis).height
  }
}

// Changes the height of an obstacle, or of a bed's trellis. Returns false if it can't.
pub fn Pick.raise(self, edit garden: Plan, by: i16) -> Bool {
  claim if by >= 0 { garden.is_raised_from(old garden) }
  claim garden.obstacles.size == (old garden).obstacles.size
  claim every i, obstacle in garden.obstacles {
    self == :obstacle(i) or obstacle == (old garden).obstacles[i]
  }

  claim if by >= 0 and @height(old garden) is some(before) and before + by <= shadow.max_height {
    result and @height(garden) is some(after) and after == before + by
  }

  match self {
    :obstacle(i) => {
      height = Height.of(garden.obstacles[i].height + by) else return false
      if height < garden.obstacles[i].kind.lowest_height() { return false }
      garden.obstacles[i].height = height
    }
    :bed(i) => {
      edit trellis = garden.beds[i].trellis else return false
      trellis.height = Height.of(trellis.height + by) else return false
    }
  }

  true
}
