// The map's colors.
import extra/tui { Color, Style }
import ./sun

pub data Rgb { red: u8, green: u8, blue: u8 }

pub fn Rgb.new(red: u8, green: u8, blue: u8) -> Rgb { Rgb { red, green, blue } }

pub fn Rgb.color(self) -> Color { :rgb(@red, @green, @blue) }

pub type Percent = Int where 0 <= it <= 100

pub fn Rgb.toward(self, other: Rgb, percent: Percent) -> Rgb {
  Rgb(
    blend(@red, other.red, percent),
    blend(@green, other.green, percent),
    blend(@blue, other.blue, percent),
  )
}

fn blend(from: u8, to: u8, percent: Percent) -> u8 {
  u8((Int(from) * (100 - percent) + Int(to) * percent) / 100)
}

// Text that can be read on this background, and is fainter the lower its contrast.
pub fn Rgb.lettering(self, contrast: Percent) -> Style {
  is_light = 3 * Int(@red) + 6 * Int(@green) + Int(@blue) > 1250
  Style {
    color: @toward(if is_light { black } else { white }, contrast).color(),
    background: @color(),
  }
}

// White text on this color, which still stands out on a terminal that has no colors.
pub fn Rgb.solid(self) -> Style {
  Style { color: @color(), background: white.color(), reverse: true, bold: true }
}

pub const black = Rgb(0, 0, 0)
pub const white = Rgb(255, 255, 255)
pub const beyond = Rgb(24, 26, 30)
pub const house = Rgb(128, 124, 122)
pub const wood = Rgb(132, 92, 54)
pub const leaves = Rgb(24, 128, 56)
pub const bright_bed = Rgb(32, 132, 64)
pub const dim_bed = Rgb(184, 44, 56)
pub const sunlit = Rgb(246, 208, 104)
pub const shade = Rgb(52, 64, 118)
pub const sketch = Rgb(150, 84, 160)
pub const suggestion = Rgb(20, 128, 184)
pub const cursor = Rgb(208, 32, 176)

// The colors for 0, 3, 6, 9 and 12 hours.
const ramp = [
  Rgb(22, 26, 66),
  Rgb(66, 82, 148),
  Rgb(212, 150, 84),
  Rgb(248, 204, 84),
  Rgb(255, 242, 170),
]

const steps_per_color = 3 * sun.steps_per_hour

// The color of a cell that gets this many steps of sun.
pub fn heat(steps: Int) -> Rgb {
  below = steps / steps_per_color
  if below >= ramp.size - 1 { return ramp[ramp.size - 1] }
  ramp[below].toward(ramp[below + 1], steps % steps_per_color * 100 / steps_per_color)
}
