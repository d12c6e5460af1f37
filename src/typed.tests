test "a latitude has a sign or a letter, but not both" {
  expect latitude("40.71") == 4071 and latitude("40.71° N") == 4071
  expect latitude("-33.9") == -3390 and latitude("33.9s") == -3390
  expect latitude(each("-34 S", "-34 N", "90.01", "", "s", "nan", "74 W")) fails Refusal { .. }
}

test "north is a number of degrees or a side of the map" {
  expect bearing("215°") == 215 and bearing("Left") == 270
  expect bearing(each("360", "-1", "east")) fails Refusal { .. }
}

test "months are names or numbers" {
  expect months(each("Nov-Mar", "november to march", "11 - 3"))
    == Months { first: :nov, last: :mar }
  expect months("Jun") == Months { first: :jun, last: :jun }
  expect months("all").days().size == 36
  expect months(each("", "0-5", "13", "ju", "apr-may-jun", "é")) fails Refusal { .. }
}

test "a number that's out of range is refused with the range" {
  expect length(each("0", "501"), :feet) fails Refusal {
    message: "Type a length from 1 ft to 500 ft.",
  }

  expect height("301", :meters) fails Refusal { message: "Type a height from 0 to 300 m." }
  expect target("6.5 h") == 65
  expect target(each("0", "24.1")) fails Refusal { .. }
}

test "a name can't be blank" {
  expect name(" Kale ") == "Kale"
  expect name("  ") fails Refusal { .. }
}

test "a word that only begins like a month isn't taken for that month" {
  expect months("Apr–Oct") == Months { first: :apr, last: :oct }
  expect months(each("Apr/Oct", "Apr..Oct", "deciduous")) fails Refusal { .. }
}

test "half a range of months is refused, and so is a date" {
  expect months(each("Apr-", "to Oct", "May 1")) fails Refusal { .. }
}

test "degrees and minutes aren't run together into one number" {
  expect latitude(each("0°13 S", "1°5 N")) fails Refusal { .. }
}

const english_months = """
  January February March April May June July August September October November December
  """

fn spellings(of: Month) -> List<Text> {
  full = english_months.words().list()[Int(of)]
  [Text(full), Text(of.title), full.upper_ascii(), "{of.title}.", "{Int(of) + 1}"]
}

// Whatever isn't a letter or a digit on a keyboard, and some marks that come with pasted text.
const marks: List<Char> = " !\"#$%&'()*+,-./:;<=>?@[\\]^_`\{|}~°′–—→…".char_list()

test "two months are read as the run from one to the other, or else refused" (
  first: Month,
  last: Month,
) {
  for from in spellings(first) {
    for to in spellings(last) {
      for dash in ["-", " - ", "–", " to "] {
        expect months("{from}{dash}{to}") == Months { first, last }
      }

      for mark in marks {
        found = months("{from}{mark}{to}") catch _ { continue }
        expect found == Months { first, last }
      }
    }
  }
}

test "a word is a month only if all of it spells one" {
  full = each(english_months.words().list())
  for size in 3..=full.size {
    expect months(full[..size]).title() == full[..3]
    for letter in "abcdefghijklmnopqrstuvwxyz".chars {
      word = "{full[..size]}{letter}"
      if not full.starts_with(word) { expect months(word) fails Refusal { .. } }
    }
  }
}

test "no number is read across a mark, other than a decimal point" {
  text = "1{each(marks.filter(mark => mark != '.'))}2"
  expect latitude(text) fails Refusal { .. }
  expect bearing(text) fails Refusal { .. }
  expect target(text) fails Refusal { .. }
  for system in Units.all {
    expect length(text, system) fails Refusal { .. }
    expect height(text, system) fails Refusal { .. }
  }
}
