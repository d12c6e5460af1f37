// The values in a plan that a form shows and changes.
import ./boundary
import ./calendar { Month }
import ./grid { Area }
import ./pick { Pick }
import ./plan { Bed, Crown, Obstacle, Plan, Trellis }
import ./shadow
import ./sun
import ./typed { Refusal }
import ./units { Units }

pub table YardField | label: Str     | hint: Str {
  latitude          | "Latitude"     | "From any online map, such as 40.7 N or 33.9 S."
  north             | "North"        | "Degrees clockwise from the top of the map, or a side."
  units             | "Units"        | "Feet or meters. A cell is 1 ft or 30 cm."
  width             | "Width"        | "Across the map, inside the fence."
  depth             | "Depth"        | "Down the map, inside the fence."
  fence             | "Fence height" | "For a fence all the way round. Type 0 for none."
}

fn YardField.value(self, garden: Plan) -> Text {
  match self {
    :latitude => garden.site.latitude_title()
    :north => "{garden.site.north}°"
    :units => garden.units.name
    :width => garden.units.length(garden.width)
    :depth => garden.units.length(garden.depth)
    :fence => match boundary.overall_height(garden) {
      :absent => "none"
      :even(height) => garden.units.height(height)
      :uneven => "varies"
    }
  }
}

fn YardField.set(self, edit garden: Plan, text: Str) {
  match self {
    :latitude => garden.site.latitude = typed.latitude(text)
    :north => garden.site.north = typed.bearing(text)
    :units => garden.units = typed.unit_system(text)
    :width => boundary.resize(edit garden, typed.length(text, garden.units), garden.depth)
    :depth => boundary.resize(edit garden, garden.width, typed.length(text, garden.units))
    :fence => {
      height = if typed.means_none(text) { 0 } else { typed.height(text, garden.units) }
      boundary.enclose_or_remove(edit garden, height)
    }
  }
}

fn on_the_map(area: Area?) -> Area {
  area else fail Refusal { message: "That would pass the end of the map." }
}

// It keeps its top left corner.
fn resized(area: Area, width: Int, depth: Int) -> Area {
  on_the_map(Area.at(area.left, area.top, width, depth))
}

pub table ObstacleField | label: Str        | hint: Str {
  name                  | "Name"            | "What the map and the measurements call it."
  width                 | "Width"           | "Across the map."
  depth                 | "Depth"           | "Down the map."
  spread                | "Crown's spread"  | "From the tips of the branches on one side to the other."
  height                | "Height"          | "To its highest point."
  clearance             | "Lowest branches" | "Low sun gets in under the crown, up to this height."
  leaves                | "In leaf"         | "Months such as Apr-Oct, or all for an evergreen."
}

fn ObstacleField.value(self, obstacle: Obstacle, system: Units) -> Text {
  match self {
    :name => obstacle.name
    :width | :spread => system.length(obstacle.area.width())
    :depth => system.length(obstacle.area.depth())
    :height => system.height(obstacle.height)
    :clearance => system.height(crown(obstacle).clearance)
    :leaves => crown(obstacle).leaves.title()
  }
}

fn crown(tree: Obstacle) -> Crown {
  :tree(found) = tree.kind else panic("only a tree has this field")
  found
}

fn ObstacleField.set(self, edit obstacle: Obstacle, system: Units, text: Str) {
  area = obstacle.area
  match self {
    :name => obstacle.name = typed.name(text)
    :width => obstacle.area = resized(area, typed.length(text, system), area.depth())
    :depth => obstacle.area = resized(area, area.width(), typed.length(text, system))
    :spread => obstacle.area = on_the_map(Area.around(area.middle(), typed.length(text, system)))
    :height => {
      height = typed.height(text, system)

      // A tree that's lower than its branches were is a bush, until the next row says otherwise.
      if height < obstacle.kind.lowest_height() {
        obstacle.kind = :tree(Crown { ..crown(obstacle), clearance: 0 })
      }

      obstacle.height = height
    }
    :clearance => {
      clearance = typed.height(text, system)
      if clearance > obstacle.height {
        fail Refusal { message: "The tree is only {system.height(obstacle.height)} tall." }
      }

      obstacle.kind = :tree(Crown { ..crown(obstacle), clearance })
    }
    :leaves => obstacle.kind = :tree(Crown { ..crown(obstacle), leaves: typed.months(text) })
  }
}

pub table BedField | label: Str        | hint: Str {
  name             | "Name"            | "What the map and the measurements call it."
  width            | "Width"           | "Across the map."
  depth            | "Depth"           | "Down the map."
  season           | "Season"          | "The months when it's growing, such as May-Sep."
  target           | "Sun needed"      | "Hours a day: 8 for tomatoes, 6 for beans, 4 for lettuce."
  trellis          | "Trellis"         | "The side that it's on: top, right, bottom, left or none."
  trellis_height   | "Trellis height"  | "From the ground, with the beans fully grown."
  trellis_leaves   | "Trellis in leaf" | "The months when the beans cover it."
  built            | "Built"           | "Yes if it's already standing, so it has to stay put."
}

const usual_trellis_height = 7 * shadow.units_per_cell

fn trellis(bed: Bed) -> Trellis {
  bed.trellis else panic("only a bed with a trellis has this field")
}

fn BedField.value(self, bed: Bed, system: Units) -> Text {
  match self {
    :name => bed.name
    :width => system.length(bed.area.width())
    :depth => system.length(bed.area.depth())
    :season => bed.season.title()
    :target => sun.hours(bed.target)
    :trellis => if bed.trellis is some(found) { found.side.name } else { "none" }
    :trellis_height => system.height(trellis(bed).height)
    :trellis_leaves => trellis(bed).leaves.title()
    :built => if bed.is_built { "yes" } else { "no" }
  }
}

fn BedField.set(self, edit bed: Bed, system: Units, text: Str) {
  match self {
    :name => bed.name = typed.name(text)
    :width => bed.area = resized(bed.area, typed.length(text, system), bed.area.depth())
    :depth => bed.area = resized(bed.area, bed.area.width(), typed.length(text, system))
    :season => {
      season = typed.months(text)
      if edit bed.trellis is some(found) and found.leaves.is_same_as(bed.season) {
        found.leaves = season
      }

      bed.season = season
    }
    :target => bed.target = typed.target(text)
    :trellis => {
      before = bed.trellis
        else Trellis { side: :top, height: usual_trellis_height, leaves: bed.season }
      bed.trellis = typed.side_or_none(text).map(side => Trellis { ..before, side })
    }
    :trellis_height => bed.trellis = Trellis { ..trellis(bed), height: typed.height(text, system) }
    :trellis_leaves => bed.trellis = Trellis { ..trellis(bed), leaves: typed.months(text) }
    :built => bed.is_built = typed.yes_or_no(text)
  }
}

// What a form is about.
pub type Subject = yard | thing(Pick)

pub type Field = yard(YardField) | obstacle(Size, ObstacleField) | bed(Size, BedField)

pub fn Subject.fields(self, garden: Plan) -> List<Field> {
  match self {
    :yard => YardField.all.map(field => Field.yard(field))
    :thing(:obstacle(i)) => {
      shown: List<ObstacleField> = match garden.obstacles[i].kind {
        :house | :fence => [:name, :width, :depth, :height]
        :tree(_) => [:name, :spread, :height, :clearance, :leaves]
      }

      shown.map(field => Field.obstacle(i, field))
    }
    :thing(:bed(i)) => BedField.all
      .filter(
        field => garden.beds[i].trellis is not none
          or field is not :trellis_height | :trellis_leaves
      )
      .map(field => Field.bed(i, field))
  }
}

pub fn Subject.title(self, garden: Plan) -> Text {
  match self {
    :yard => "Your yard"
    :thing(picked) => picked.name_in(garden)
  }
}

pub fn Field.label(self) -> Text {
  match self {
    :yard(field) => field.label
    :obstacle(_, field) => field.label
    :bed(_, field) => field.label
  }
}

pub fn Field.hint(self) -> Text {
  match self {
    :yard(field) => field.hint
    :obstacle(_, field) => field.hint
    :bed(_, field) => field.hint
  }
}

pub fn Field.value(self, garden: Plan) -> Text {
  match self {
    :yard(field) => field.value(garden)
    :obstacle(i, field) => field.value(garden.obstacles[i], garden.units)
    :bed(i, field) => field.value(garden.beds[i], garden.units)
  }
}

// Whether this field is a height, and the text is one at least as great. For the yard's fence, it
// has to reach the tallest piece.
spec fn Field.is_raised_by(self, garden: Plan, text: Str) -> Bool {
  height = garden.units.parse_height(text) else return false
  match self {
    :obstacle(i, :height) => Pick.obstacle(i).height(garden) is some(lower) and lower <= height
    :bed(i, :trellis_height) => Pick.bed(i).height(garden) is some(lower) and lower <= height
    :yard(:fence) => height > 0
      and not typed.means_none(text)
      and every lower in boundary.heights(garden) { lower <= height }
    else => false
  }
}

// Whether a trellis that was in leaf for just its bed's season still is, and any other has the
// months that it had.
spec fn keeps_its_leaves(before: Bed, after: Bed) -> Bool {
  was = before.trellis else return true
  now = after.trellis else return true
  was_in_step = every month: Month { was.leaves.has(month) == before.season.has(month) }
  every month: Month {
    now.leaves.has(month)
      == if was_in_step { after.season.has(month) } else { was.leaves.has(month) }
  }
}

pub fn Field.set(self, edit garden: Plan, text: Str) {
  // If the text is refused, the plan is left as it was.
  claim if fails { garden == old garden }

  // A greater height is accepted, and `light.taller_never_adds_sun` applies to it.
  claim if @is_raised_by(old garden, text) { succeeds and garden.is_raised_from(old garden) }

  // A height that's accepted, and raises any piece of the yard's fence, lowers nothing.
  claim if succeeds and self is :yard(:fence) and not typed.means_none(text) {
    if (old garden).units.parse_height(text) is some(height)
        and any lower in boundary.heights(old garden) { lower < height } {
      garden.is_raised_from(old garden)
    }
  }

  // Only typing a trellis's months can part them from its bed's season.
  claim every i, before in (old garden).beds {
    self == :bed(i, :trellis_leaves) or keeps_its_leaves(before, garden.beds[i])
  }

  match self {
    :yard(field) => field.set(edit garden, text)
    :obstacle(i, field) => field.set(edit garden.obstacles[i], garden.units, text)
    :bed(i, field) => field.set(edit garden.beds[i], garden.units, text)
  }
}
