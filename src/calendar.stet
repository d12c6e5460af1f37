// Months, runs of months, and the days of the year on which the sun is sampled.

// The middle sample of June and December is the solstice.
pub table Month | title: Str | length: Size | middle: Size {
  jan           | "Jan"      | 31           | 15
  feb           | "Feb"      | 28           | 15
  mar           | "Mar"      | 31           | 15
  apr           | "Apr"      | 30           | 15
  may           | "May"      | 31           | 15
  jun           | "Jun"      | 30           | 21
  jul           | "Jul"      | 31           | 15
  aug           | "Aug"      | 31           | 15
  sep           | "Sep"      | 30           | 15
  oct           | "Oct"      | 31           | 15
  nov           | "Nov"      | 30           | 15
  dec           | "Dec"      | 31           | 21
}

// The months from `first` to `last`, which may run over the new year.
pub data Months { first: Month, last: Month }

pub fn Months.has(self, month: Month) -> Bool {
  // Counting on from the first month, this one comes no later than the last.
  claim result == ((Int(month) - Int(@first) + 12) % 12 <= (Int(@last) - Int(@first) + 12) % 12)

  if Int(@first) <= Int(@last) {
    Int(@first) <= Int(month) <= Int(@last)
  } else {
    Int(month) >= Int(@first) or Int(month) <= Int(@last)
  }
}

// A whole year has the same months whichever one it starts with.
pub fn Months.is_same_as(self, other: Months) -> Bool {
  claim result == every month: Month { @has(month) == other.has(month) }

  Month.all.all(month => @has(month) == other.has(month))
}

pub fn Months.title(self) -> Text {
  if @first == @last { @first.title } else { "{@first.title}-{@last.title}" }
}

// A season's darkest day is usually at one of its ends, and leaves come and go with the month, so
// both ends of each month are sampled.
pub type Part = start | middle | end

// A sampled day.
pub data Day { month: Month, part: Part }

pub const sampled_days: List<Day> =
  Month.all.flat_map(month => { Part.all.map(part => Day { month, part }) })

pub fn Months.days(self) -> List<Day> {
  claim not result.is_empty()
  claim every day: Day { result.has(day) == @has(day.month) }

  sampled_days.filter(day => @has(day.month))
}

pub fn Day.of_month(self) -> Size {
  match @part {
    :start => 1
    :middle => @month.middle
    :end => @month.length
  }
}

// January 1 is day 1.
pub fn Day.of_year(self) -> Int {
  Month.all[..Int(@month)].sum(month => Int(month.length)) + @of_month()
}

pub fn Day.title(self) -> Text { "{@month.title} {@of_month()}" }

// The sampled day that's `count` after this one, going round the year.
pub fn Day.after(self, count: Int) -> Day {
  position = sampled_days.find(self) else panic("every Day is sampled")
  sampled_days[(position + count).floor_mod(sampled_days.size)]
}

// The warm half of the year, on one side of the equator.
pub fn growing_season(is_southern: Bool) -> Months {
  if is_southern { Months { first: :oct, last: :mar } } else { Months { first: :apr, last: :sep } }
}
