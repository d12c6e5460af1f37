// Where the sun is. Times are by the sun, which is highest at 12:00, so neither a longitude nor a
// time zone is needed.
import math { tau }
import ./calendar { Day }

// A time step is a tenth of an hour, so a count of steps reads as hours with nothing rounded.
pub const steps_per_hour = 10
pub const steps_per_day = 24 * steps_per_hour

// A time of day, in steps from midnight.
pub type Step = Int where 0 <= it < steps_per_day

// In hundredths of a degree, and negative south of the equator.
pub type Latitude = Int where -9000 <= it <= 9000

// In degrees, clockwise from the top of the map.
pub type Bearing = Int where 0 <= it < 360

pub data Site { latitude: Latitude, north: Bearing }

pub fn Site.latitude_title(self) -> Text {
  "{F64(@latitude.abs()) / 100.0}° {if @latitude < 0 { "S" } else { "N" }}"
}

const compass_points = [
  "north", "northeast", "east", "southeast", "south", "southwest", "west", "northwest",
]

// The nearest point of the compass to a direction on the map.
pub fn Site.compass_point(self, direction: Bearing) -> Text {
  compass_points[(direction - @north + 360 + 22) / 45 % 8]
}

// A run is the distance that a ray covers on the map while it rises by `rise`.
pub const rise = 10_000

// A sun whose run is longer than this is within 0.06° of the horizon, and counts as down.
const max_run = 1000 * rise

pub type Run = Int where -max_run <= it <= max_run

// The direction from the ground to the sun, at one time step.
pub data Ray { step: Step, right: Run, down: Run }

// The sun's angle north of the equator, in radians, by Spencer's series (1971).
fn declination(day: Day) -> F64 {
  angle = tau * F64(day.of_year() - 1) / 365.0
  0.006918
    - 0.399912 * angle.cos()
    + 0.070257 * angle.sin()
    - 0.006758 * (2.0 * angle).cos()
    + 0.000907 * (2.0 * angle).sin()
    - 0.002697 * (3.0 * angle).cos()
    + 0.00148 * (3.0 * angle).sin()
}

// Returns none while the sun is down.
pub fn Site.ray(self, day: Day, step: Step) -> Ray? {
  claim if result is some(ray) { ray.step == step }

  latitude = (F64(@latitude) / 100.0).to_radians()
  tilt = declination(day)
  past_noon = tau * (F64(step) / F64(steps_per_day) - 0.5)
  up = latitude.sin() * tilt.sin() + latitude.cos() * tilt.cos() * past_noon.cos()
  if up <= 0.0 { return none }

  east = -tilt.cos() * past_noon.sin()
  north = latitude.cos() * tilt.sin() - latitude.sin() * tilt.cos() * past_noon.cos()
  turn = F64(@north).to_radians()
  right = east * turn.cos() + north * turn.sin()
  down = east * turn.sin() - north * turn.cos()
  Ray { step, right: try run_of(right / up), down: try run_of(down / up) }
}

fn run_of(slope: F64) -> Run? { Run.of(try (slope * F64(rise)).round().to_int()) }

// A ray for each step of the day at which the sun is up.
pub fn Site.rays(self, day: Day) -> List<Ray> {
  // No time step is there twice.
  claim every i in 1..result.size { result[i - 1].step < result[i].step }
  claim result.size <= steps_per_day

  // None is left out, and none is made up.
  claim every step: Step {
    if @ray(day, step) is some(ray) { result.has(ray) }
  }

  claim every ray in result { @ray(day, ray.step) == ray }

  var rays = List<Ray>()
  for step in 0..steps_per_day {
    invariant rays.size <= step and every earlier in rays { earlier.step < step }

    if @ray(day, step) is some(ray) { rays.push(ray) }
  }

  rays
}

// The sun's height above the horizon, in degrees.
pub fn Ray.elevation(self) -> F64 { F64(rise).atan2(F64(@right).hypot(F64(@down))).to_degrees() }

pub fn clock_time(step: Step) -> Text {
  minutes = step * 60 / steps_per_hour
  "{minutes / 60}:{(minutes % 60).zero_pad(2)}"
}

pub fn hours(steps: Int) -> Text { "{steps / steps_per_hour}.{steps % steps_per_hour} h" }
