// Every place where an unbuilt bed could go if it were the only one, from the most promising down.
import ./grid { Area }
import ./plan { Bed, Plan }
import ./sun
import ./survey { Spot, Survey }
import ./verdict { judge }

// The bed gets at most `ceiling` steps here, wherever the others go. The fields are narrow because
// the largest yard has a million places for each bed.
pub data Place { left: i16, top: i16, quarters: u8, ceiling: u8 }

pub fn Place.spot(self, bed: Bed) -> Spot {
  (width, depth) = survey.turned_size(bed.area, @quarters)
  area = Area.at(@left, @top, width, depth) else panic("a place is in the yard")
  Spot { area, quarters: @quarters }
}

// How far a spot is from where the bed is drawn, in cells and quarter turns.
pub fn distance(bed: Bed, spot: Spot) -> Int {
  (from, to) = (bed.area.middle(), spot.area.middle())
  (to.x - from.x).abs() + (to.y - from.y).abs() + min(spot.quarters, 4 - spot.quarters)
}

// The yard's rows, with each cell's steps on the worst day of the bed's season.
fn worst_rows(garden: Plan, surveys: [Survey], bed: Bed) -> List<List<Int>> {
  var rows = List.filled(garden.depth, List.filled(garden.width, sun.steps_per_day))
  for day in surveys {
    if not bed.season.has(day.day.month) { continue }
    for y, edit row in rows {
      for x, edit steps in row { steps = min(steps, day.on_ground(x, y)) }
    }
  }

  rows
}

// The lowest of each run of `length` numbers.
fn lowest_of_runs(numbers: [Int], length: Int) -> List<Int> {
  List.filled_by(numbers.size - length + 1, start => {
    numbers[start..start + length].min() else panic("a run isn't empty")
  })
}

// The highest ceilings come first, and among equals the nearest to where the bed is drawn.
pub fn places_for(garden: Plan, surveys: [Survey], bed: Bed) -> List<Place> {
  worst = worst_rows(garden, surveys, bed)
  var places = List<Place>()
  for facing in survey.facings(garden, bed) {
    (width, depth) = (facing.area.width(), facing.area.depth())
    in_the_open = judge(Plan { ..garden, obstacles: [], beds: [facing.given_to(bed)] }, 0)
    across = worst.map(row => lowest_of_runs(row, width))
    for left in 0..=garden.width - width {
      for top, steps in lowest_of_runs(across.map(row => row[left]), depth) {
        ceiling = u8(min(steps, in_the_open.dimmest.steps))
        place = Place { left: i16(left), top: i16(top), quarters: u8(facing.quarters), ceiling }
        if has_room(garden, place.spot(bed).area) { places.push(place) }
      }
    }
  }

  // No distance on the map is as long as eight times its reach.
  places.sort_by_int(place => distance(bed, place.spot(bed)) - 8 * grid.reach * Int(place.ceiling))
  places
}

// Whether an unbuilt bed could be here, for all that can't move.
pub fn has_room(garden: Plan, area: Area) -> Bool {
  garden.yard().holds(area)
    and not garden.obstacles.any(obstacle => obstacle.ground().meets(area))
    and not garden.beds.any(bed => bed.is_built and bed.area.meets(area, gap: plan.path_width))
}
