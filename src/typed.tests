test "a latitude has a sign or a letter, but not both" {
  expect latitude("40.71") == 4071 and latitude("40.71° N") == 4071
  expect latitude("-33.9") == -3390 and latitude("33.9s") == -3390
  expect latitude(each("-34 S", "-34 N", "90.01", "", "s", "nan", "74 W")) fails Refusal { .. }
}

test "north is a number of degrees or a side of the map" {
  expect bearing("215°") == 215 and bearing("Left") == 270
  expect bearing(each("360", "-1", "east")) fails Refusal { .. }
}

test "months are names or numbers" {
  expect months(each("Nov-Mar", "november to march", "11 - 3"))
    == Months { first: :nov, last: :mar }
  expect months("Jun") == Months { first: :jun, last: :jun }
  expect months("all").days().size == 36
  expect months(each("", "0-5", "13", "ju", "apr-may-jun", "é")) fails Refusal { .. }
}

test "a number that's out of range is refused with the range" {
  expect length(each("0", "501"), :feet) fails Refusal {
    message: "Type a length from 1 ft to 500 ft.",
  }

  expect height("301", :meters) fails Refusal { message: "Type a height from 0 to 300 m." }
  expect target("6.5 h") == 65
  expect target(each("0", "24.1")) fails Refusal { .. }
}

test "a name can't be blank" {
  expect name(" Kale ") == "Kale"
  expect name("  ") fails Refusal { .. }
}

test "a word that only begins like a month isn't taken for that month" {
  expect months("Apr–Oct") == Months { first: :apr, last: :oct }
  expect months(each("Apr/Oct", "Apr..Oct", "deciduous")) fails Refusal { .. }
}

test "half a range of months is refused, and so is a date" {
  expect months(each("Apr-", "to Oct", "May 1")) fails Refusal { .. }
}

test "degrees and minutes aren't run together into one number" {
  expect latitude(each("0°13 S", "1°5 N")) fails Refusal { .. }
}
