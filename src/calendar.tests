test "a season is sampled from its first day to its last" {
  days = Months { first: :may, last: :jun }.days().map(day => day.title())
  expect days == ["May 1", "May 15", "May 31", "Jun 1", "Jun 21", "Jun 30"]
}

test "the whole year is sampled as NOTES.md says" {
  lengths = [31, 28, 31, 30, 31, 30, 31, 31, 30, 31, 30, 31]
  expect sampled_days.map(day => Int(day.of_month()))
    == List
      .filled_by(12, i => [1, if i == 5 or i == 11 { 21 } else { 15 }, lengths[i]])
      .flat_map(days => days)
}

test "a season can run over the new year" {
  winter = Months { first: :nov, last: :feb }
  expect Month.all.filter(month => winter.has(month)) == [:jan, :feb, :nov, :dec]
  expect winter.title() == "Nov-Feb"
}

test "days are numbered through the year" {
  expect Day { month: :jan, part: :start }.of_year() == 1
  expect Day { month: :jun, part: :middle }.of_year() == 172
  expect Day { month: :dec, part: :end }.of_year() == 365
}

test "the last sampled day is followed by the first" {
  expect Day { month: :dec, part: :end }.after(1) == Day { month: :jan, part: :start }
  expect Day { month: :jan, part: :start }.after(-1) == Day { month: :dec, part: :end }
}
