import ./grid
import ./samples { area, bed, built, house, open_yard }

fn with_beds(beds: List<Bed>) -> Plan { Plan { ..open_yard(), beds } }

// Returns none if these beds can be proposed.
fn flaw_of(before: Plan, beds: List<Bed>) -> Flaw? {
  _ = Proposal.of(before, Plan { ..before, beds }) catch flaw { return flaw }
  none
}

// Beans is outside the yard, so any layout that's allowed is better.
fn stray_beans() -> Plan {
  Plan {
    ..with_beds([built(bed("Kale", area(8, 6, 4, 2))), bed("Beans", area(-9, 0, 8, 2), :top)]),
    obstacles: [house(area(20, 0, 4, 2), 1)],
  }
}

test "an unbuilt bed has to be in the yard, on top of nothing and two cells from the others" {
  (place, expected): (grid.Area, Flaw?) = each(
    (area(8, 2, 8, 2), none),
    (area(8, 3, 8, 2), :has_no_path("Beans")),
    (area(12, 0, 8, 2), none),
    (area(13, 0, 8, 2), :wont_fit("Beans", :overlaps("House"))),
    (area(8, -1, 8, 2), :wont_fit("Beans", :outside_the_yard)),
  )

  expect flaw_of(stray_beans(), [stray_beans().beds[0], bed("Beans", place, :top)]) == expected
}

test "a built bed stays where it is, and stays sunny if it's sunny now" {
  (kale, north, south) = (
    stray_beans().beds[0],
    bed("Beans", area(6, 0, 8, 2), :top),
    bed("Beans", area(6, 10, 8, 2), :top),
  )

  expect flaw_of(stray_beans(), [Bed { ..kale, area: area(9, 6, 4, 2) }, north])
    == :changes_too_much
  expect flaw_of(stray_beans(), [kale, north]) is none

  fussy = Bed { ..kale, target: 100 }
  expect flaw_of(with_beds([fussy, stray_beans().beds[1]]), [fussy, south])
    == :spoils_built_bed("Kale")
  hopeless = Bed { ..kale, target: 200 }
  expect flaw_of(with_beds([hopeless, stray_beans().beds[1]]), [hopeless, south]) is none
}

test "a bed turns with its trellis, and changes in no other way" {
  (beans, expected): (Bed, Flaw?) = each(
    (bed("Beans", area(0, 8, 2, 8), :left), none),
    (bed("Beans", area(0, 0, 8, 2), :bottom), none),
    (bed("Beans", area(0, 8, 2, 8), :top), :changes_too_much),
    (bed("Beans", area(0, 0, 7, 2), :top), :changes_too_much),
    (bed("Beans", area(0, 0, 8, 2)), :changes_too_much),
    (bed("Peas", area(0, 0, 8, 2), :top), :changes_too_much),
  )

  expect flaw_of(stray_beans(), [stray_beans().beds[0], beans]) == expected
}

// Beds that need 6 h, and get these steps. A negative number is for one that's outside the yard.
fn getting(steps: [Int]) -> List<JudgedBed> {
  steps.map(each => JudgedBed {
    bed: bed("Kale", area(0, 0, 1, 1)),
    verdict: Verdict {
      status: if each < 0 {
        :misplaced(:outside_the_yard)
      } else if each < 60 {
        :too_shady
      } else {
        :sunny
      },
      dimmest: verdict.Reading {
        steps: each.abs(),
        day: samples.june_21,
        cell: area(0, 0, 1, 1).middle(),
      },
    },
  })
}

test "each of the four ways to be better outweighs those after it" {
  expect rank(getting([0, 0])) < rank(getting([-99, 99]))
  expect rank(getting([60, 0])) < rank(getting([59, 59]))
  expect rank(getting([60, 50])) < rank(getting([99, 49]))
  expect rank(getting([61, 50])) < rank(getting([60, 50]))
  expect rank(getting([-99, 50])) == rank(getting([-1, 50]))
}

test "a layout that only adds paths is no better" {
  touching = with_beds([bed("Kale", area(0, 0, 8, 4)), bed("Peas", area(0, 4, 8, 4))])
  expect flaw_of(touching, [touching.beds[0], bed("Peas", area(0, 6, 8, 4))]) == :no_better
}

fn keeping(before: Plan, beds: List<Bed>, kept: [Size]) -> Proposal {
  var offer = Proposal.of(before, Plan { ..before, beds })
  for which in kept { offer.toggle_kept(which) }
  offer
}

fn why_not(offer: Proposal) -> Text { offer.flaw().map(flaw => flaw.title()) else "" }

test "a kept bed has to fit, and be two cells from the others" {
  before = with_beds([bed("Herbs", area(0, 0, 4, 2)), bed("Peas", area(-9, 0, 4, 2))])
  (top, kept, expected): (Int, Size, Str) = each(
    (1, 0, "Herbs overlaps Peas"),
    (3, 0, "Herbs is too near another bed for a path"),
    (4, 0, ""),
    (4, 1, "Peas is outside the yard"),
  )

  beds: List<Bed> = [bed("Herbs", area(12, 0, 4, 2)), bed("Peas", area(0, top, 4, 2))]
  expect why_not(keeping(before, beds, [kept])) == expected
  expect keeping(before, beds, [kept, kept]) == keeping(before, beds, [])
}

test "a kept trellis and a moved one mustn't make a built bed too shady between them" {
  kale = Bed { ..built(bed("Kale", area(10, 8, 2, 2))), target: 60 }
  before = with_beds([
    kale,
    bed("Beans", area(6, 0, 2, 18), :right),
    bed("Peas", area(-900, 0, 2, 18), :left),
  ])
  beds: List<Bed> = [
    kale,
    bed("Beans", area(22, 0, 2, 18), :right),
    bed("Peas", area(14, 0, 2, 18), :left),
  ]
  expect why_not(keeping(before, beds, [])) == ""
  expect why_not(keeping(before, beds, [1])) == "Kale is built, and would be too shady"
}

test "a layout is no better if the bed that had something to gain is kept" {
  before = with_beds([bed("Beans", area(0, 0, 8, 2), :bottom), bed("Kale", area(0, 15, 4, 2))])
  beds: List<Bed> = [bed("Beans", area(0, 0, 8, 2), :top), bed("Kale", area(0, 16, 4, 2))]
  expect why_not(keeping(before, beds, [1])) == ""
  expect why_not(keeping(before, beds, [0])) == "it's no better than your own layout"
  expect keeping(before, beds, [1, 0]).shown.plan == before
  expect keeping(before, beds, [1, 0]).flaw() == :no_better
}
