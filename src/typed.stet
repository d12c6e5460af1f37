// Reads what's typed into a form. Each failure says what would be accepted.
import ./calendar { Month, Months }
import ./plan { Name, Side, Target }
import ./shadow { Height }
import ./sun { Bearing, Latitude }
import ./units { Units }

pub data Refusal { message: Text }

pub fn name(text: Str) -> Name {
  Name.of(text.trim()) else fail Refusal { message: "Type a name." }
}

// Reads a number, and returns it times `scale` to the nearest whole.
fn scaled(text: Str, scale: F64) -> Int? { ((try text.trim().to_float()) * scale).round().to_int() }

fn degrees(text: Str, scale: F64) -> Int? { scaled(text.trim().trim_suffix("°"), scale) }

pub fn latitude(text: Str) -> Latitude {
  refusal = Refusal { message: "Type degrees up to 90, such as 40.7 N or 33.9 S." }
  words = text.trim().lower_ascii()
  number = words.strip_suffix("s") else words.trim_suffix("n")
  hundredths = Latitude.of(degrees(number, 100.0) else fail refusal) else fail refusal

  // Nobody can tell what "-34 S" or "-34 N" was meant to be.
  if hundredths < 0 and number != words { fail refusal }
  if words.ends_with("s") { -hundredths } else { hundredths }
}

pub fn bearing(text: Str) -> Bearing {
  if Side.from_name(text.trim().lower_ascii()) is some(side) { return side.bearing }
  refusal = Refusal { message: "Type 0 to 359, or top, right, bottom or left." }
  Bearing.of(degrees(text, 1.0) else fail refusal) else fail refusal
}

pub fn unit_system(text: Str) -> Units {
  match text.trim().lower_ascii() {
    "f" | "ft" | "feet" => :feet
    "m" | "meters" | "metres" => :meters
    else => fail Refusal { message: "Type feet or meters." }
  }
}

// In cells.
pub fn length(text: Str, system: Units) -> plan.YardSide {
  range = "{system.length(1)} to {system.length(plan.max_yard_side)}"
  refusal = Refusal { message: "Type a length from {range}." }
  plan.YardSide.of(system.parse_length(text) else fail refusal) else fail refusal
}

pub fn height(text: Str, system: Units) -> Height {
  system.parse_height(text)
    else fail Refusal { message: "Type a height from 0 to {system.height(shadow.max_height)}." }
}

pub fn target(text: Str) -> Target {
  refusal = Refusal { message: "Type the hours a day, from 0.1 to 24." }
  steps = scaled(text.trim().trim_suffix("h"), F64(sun.steps_per_hour)) else fail refusal
  Target.of(steps) else fail refusal
}

const month_names = [
  "january", "february", "march", "april", "may", "june", "july", "august", "september", "october",
  "november", "december",
]

// A month's number, or its name, which may be cut short after three letters or more.
fn month(word: Str) -> Month? {
  if word.to_u64() is some(number) {
    return if 1 <= number <= 12 { Month.all[Int(number) - 1] } else { none }
  }

  letters = word.trim_suffix(".")
  if letters.size < 3 { return none }
  Month.all[try month_names.find_where(full => full.starts_with(letters))]
}

pub fn months(text: Str) -> Months {
  refusal = Refusal { message: "Type months such as Apr-Sep, 11-3, Jun or all." }
  match text.lower_ascii().replace("–", "-").replace("-", " to ").words().list() {
    ["all"] | ["all", "year"] => Months { first: :jan, last: :dec }
    [only] if month(only) is some(first) => Months { first, last: first }
    [from, "to", to] if month(from) is some(first) and month(to) is some(last) => Months {
      first,
      last,
    }
    else => fail refusal
  }
}

pub fn means_none(text: Str) -> Bool { text.trim().lower_ascii() is "none" | "no" }

pub fn side_or_none(text: Str) -> Side? {
  if means_none(text) { return none }
  word = text.trim().lower_ascii()
  side = Side.from_name(word)
    else fail Refusal { message: "Type top, right, bottom, left or none." }
  side
}

pub fn yes_or_no(text: Str) -> Bool {
  match text.trim().lower_ascii() {
    "y" | "yes" => true
    "n" | "no" => false
    else => fail Refusal { message: "Type yes or no." }
  }
}
