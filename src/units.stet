// Lengths as the gardener reads and types them. Shadows depend only on proportions, so the rest of
// the program works in cells.
import ./shadow { Height, units_per_cell }

// A cell is a foot, or 30 cm.
pub table Units | symbol: Str | per_cell: F64 {
  feet          | "ft"        | 1.0
  meters        | "m"         | 0.3
}

// With up to two decimal places, and no zeros at the end.
pub fn short_number(value: F64) -> Text { "{value.round_to(2)}" }

pub fn Units.length(self, cells: Int) -> Text { "{short_number(F64(cells) * @per_cell)} {@symbol}" }

pub fn Units.height(self, height: Height) -> Text {
  "{short_number(F64(height) * @per_cell / F64(units_per_cell))} {@symbol}"
}

fn Units.parse(self, text: Str) -> F64? {
  number = try text.trim().trim_suffix(@symbol).trim().to_float()
  if number >= 0.0 { number / @per_cell } else { none }
}

// Reads a length such as "12" or "3.6 m", to the nearest cell.
pub fn Units.parse_length(self, text: Str) -> Int? { (try @parse(text)).round().to_int() }

pub fn Units.parse_height(self, text: Str) -> Height? {
  Height.of(try ((try @parse(text)) * F64(units_per_cell)).round().to_int())
}
