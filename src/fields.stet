// The values in a plan that a form shows and changes.
import ./boundary
import ./plan { Plan }
import ./typed

pub table YardField | label: Str     | hint: Str {
  latitude          | "Latitude"     | "From any online map, such as 40.7 N or 33.9 S."
  north             | "North"        | "Degrees clockwise from the top of the map, or a side."
  units             | "Units"        | "Feet or meters. A cell is 1 ft or 30 cm."
  width             | "Width"        | "Across the map, inside the fence."
  depth             | "Depth"        | "Down the map, inside the fence."
  fence             | "Fence height" | "For a fence all the way round. Type 0 for none."
}

fn YardField.value(self, garden: Plan) -> Text {
  match self {
    :latitude => garden.site.latitude_title()
    :north => "{garden.site.north}°"
    :units => garden.units.name
    :width => garden.units.length(garden.width)
    :depth => garden.units.length(garden.depth)
    :fence => match boundary.heights(garden) {
      [] => "none"
      [a, b, c, d] if a == b and b == c and c == d => garden.units.height(a)
      else => "varies"
    }
  }
}

fn YardField.set(self, edit garden: Plan, text: Str) {
  match self {
    :latitude => garden.site.latitude = typed.latitude(text)
    :north => garden.site.north = typed.bearing(text)
    :units => garden.units = typed.unit_system(text)
    :width => boundary.resize(edit garden, typed.length(text, garden.units), garden.depth)
    :depth => boundary.resize(edit garden, garden.width, typed.length(text, garden.units))
    :fence => boundary.rebuild(edit garden, typed.height(text, garden.units))
  }
}

// What a form is about.
pub type Subject = yard

pub type Field = yard(YardField)

pub fn Subject.fields(self, _garden: Plan) -> List<Field> {
  YardField.all.map(field => Field.yard(field))
}

pub fn Subject.title(self, _garden: Plan) -> Text { "Your yard" }

pub fn Field.label(self) -> Text {
  match self {
    :yard(field) => field.label
  }
}

pub fn Field.hint(self) -> Text {
  match self {
    :yard(field) => field.hint
  }
}

pub fn Field.value(self, garden: Plan) -> Text {
  match self {
    :yard(field) => field.value(garden)
  }
}

// If the text is refused, the plan is left as it was.
pub fn Field.set(self, edit garden: Plan, text: Str) {
  match self {
    :yard(field) => field.set(edit garden, text)
  }
}
