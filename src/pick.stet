// One of the things in a plan.
import ./grid { Area, Cell }
import ./plan { Plan }

pub type Pick = obstacle(Size) | bed(Size)

// What the map shows at this cell. Beds are drawn over obstacles, and both over trees' crowns.
pub fn at(garden: Plan, cell: Cell) -> Pick? {
  if garden.beds.find_last_where(bed => bed.area.has(cell)) is some(i) { return :bed(i) }
  standing = garden.obstacles.find_last_where(obstacle => obstacle.ground().has(cell))
  :obstacle(try (standing else garden.obstacles.find_last_where(each => each.spreads_over(cell))))
}

pub fn Pick.area(self, garden: Plan) -> Area {
  match self {
    :obstacle(i) => garden.obstacles[i].area
    :bed(i) => garden.beds[i].area
  }
}

pub fn Pick.name_in(self, garden: Plan) -> Text {
  match self {
    :obstacle(i) => garden.obstacles[i].name
    :bed(i) => garden.beds[i].name
  }
}
