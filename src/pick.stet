// One of the things in a plan.
import ./grid { Area, Cell }
import ./plan { Plan }
import ./shadow { Height }

pub type Pick = obstacle(Size) | bed(Size)

// What the map shows at this cell. Beds are drawn over obstacles, and both over trees' crowns.
pub fn at(garden: Plan, cell: Cell) -> Pick? {
  if garden.beds.find_last_where(bed => bed.area.has(cell)) is some(i) { return :bed(i) }
  standing = garden.obstacles.find_last_where(obstacle => obstacle.ground().has(cell))
  :obstacle(try (standing else garden.obstacles.find_last_where(each => each.spreads_over(cell))))
}

pub fn Pick.area(self, garden: Plan) -> Area {
  match self {
    :obstacle(i) => garden.obstacles[i].area
    :bed(i) => garden.beds[i].area
  }
}

pub fn Pick.name_in(self, garden: Plan) -> Text {
  match self {
    :obstacle(i) => garden.obstacles[i].name
    :bed(i) => garden.beds[i].name
  }
}

pub fn Pick.remove(self, edit garden: Plan) {
  match self {
    :obstacle(i) => _ = garden.obstacles.remove(i)
    :bed(i) => _ = garden.beds.remove(i)
  }
}

// Changes the height of an obstacle, or of a bed's trellis. Returns false if it can't.
pub fn Pick.raise(self, edit garden: Plan, by: i16) -> Bool {
  claim if by >= 0 { garden.is_raised_from(old garden) }

  match self {
    :obstacle(i) => {
      height = Height.of(garden.obstacles[i].height + by) else return false
      if height < garden.obstacles[i].kind.lowest_height() { return false }
      garden.obstacles[i].height = height
    }
    :bed(i) => {
      edit trellis = garden.beds[i].trellis else return false
      trellis.height = Height.of(trellis.height + by) else return false
    }
  }

  true
}
