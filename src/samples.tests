// Yards for the other tests.
import random
import ./boundary
import ./calendar { Day, Month, Months }
import ./grid { Area }
import ./plan { Bed, Crown, Kind, Obstacle, Plan, Side, Trellis }
import ./sun { Site }

pub const summer = Months { first: :apr, last: :sep }
pub const june_21 = Day { month: :jun, part: :middle }
pub const december_21 = Day { month: :dec, part: :middle }

pub fn area(left: Int, top: Int, width: Int, depth: Int) -> Area {
  Area.at(left, top, width, depth) else panic("it's off the map")
}

// A bare yard at 40° north, with north at the top.
pub fn open_yard() -> Plan {
  Plan { site: Site { latitude: 4000, north: 0 }, width: 24, depth: 18 }
}

pub fn house(place: Area, feet: Int) -> Obstacle {
  Obstacle { name: "House", kind: :house, area: place, height: feet * 100 }
}

pub fn fence(place: Area, feet: Int, name: Str = "Fence") -> Obstacle {
  Obstacle { name, kind: :fence, area: place, height: feet * 100 }
}

pub fn tree(place: Area, feet: Int, leaves: Months = summer) -> Obstacle {
  Obstacle {
    name: "Oak",
    kind: :tree(Crown { clearance: 600, leaves }),
    area: place,
    height: feet * 100,
  }
}

// It needs six hours a day from April to September.
pub fn bed(name: Str, place: Area, trellis: Side? = none) -> Bed {
  Bed {
    name,
    area: place,
    season: summer,
    target: 60,
    trellis: trellis.map(side => Trellis { side, height: 700, leaves: summer }),
  }
}

pub fn built(unbuilt: Bed) -> Bed { Bed { ..unbuilt, is_built: true } }

pub fn full_yard() -> Plan {
  Plan {
    ..open_yard(),
    obstacles: [
      house(area(0, 13, 8, 5), 14),
      fence(area(24, 0, 1, 18), 6),
      tree(area(16, 0, 7, 7), 18),
    ],
    beds: [bed("Beans", area(2, 2, 6, 3), trellis: :top)],
  }
}

// Kale meets its target exactly, Peas is one step short, and Mint is in full sun but over the edge.
pub fn three_verdicts() -> Plan {
  Plan {
    ..open_yard(),
    beds: [
      Bed { ..bed("Kale", area(0, 0, 4, 1)), target: 117 },
      Bed { ..bed("Peas", area(8, 12, 8, 1)), target: 118 },
      bed("Mint", area(23, 0, 2, 1)),
    ],
  }
}

pub fn with_beans() -> Plan {
  Plan {
    ..open_yard(),
    beds: [bed("Beans", area(9, 7, 6, 3), trellis: :top), bed("Kale", area(0, 0, 2, 2))],
  }
}

pub fn behind_the_house() -> Plan {
  Plan {
    ..open_yard(),
    obstacles: [house(area(-10, 18, 44, 10), 12)],
    beds: [bed("Kale", area(8, 13, 6, 4))],
  }
}

const may_to_september = Months { first: :may, last: :sep }

// It's 8 ft by 4, and grows from May to September.
pub fn may_bed(name: Str, left: Int, top: Int, hours: Int, trellis: Side? = none) -> Bed {
  Bed {
    name,
    area: area(left, top, 8, 4),
    season: may_to_september,
    target: 10 * hours,
    trellis: trellis.map(side => Trellis { side, height: 700, leaves: may_to_september }),
  }
}

pub fn yard_at_42(width: Int, depth: Int, beds: List<Bed>) -> Plan {
  Plan { site: Site { latitude: 4200, north: 0 }, width, depth, beds }
}

// It has a 6 ft fence all round.
pub fn fenced_yard(beds: List<Bed>, width: Int = 26, depth: Int = 24) -> Plan {
  var garden = yard_at_42(width, depth, beds)
  boundary.enclose(edit garden, 600)
  garden
}

// A fenced yard with one sunny bed.
pub fn kale_in_the_corner() -> Plan {
  fenced_yard([may_bed("Kale", 4, 3, 6)], width: 40, depth: 30)
}

// All four can be sunny, but not by taking each one's first suggestion.
pub fn four_beds() -> Plan {
  fenced_yard([
    may_bed("Lettuce", 2, 2, 4),
    may_bed("Peppers", 14, 2, 6),
    may_bed("Beans", 2, 16, 6, :top),
    may_bed("Tomatoes", 14, 16, 7),
  ])
}

// Beans is in the shade of its own trellis, and would shade Kale if it were turned round.
pub fn kale_and_beans() -> Plan {
  yard_at_42(8, 12, [may_bed("Kale", 0, 0, 8), may_bed("Beans", 0, 8, 6, :bottom)])
}

// Only Tomatoes is too shady, but Herbs and Beans could gain some sun too.
pub fn herbs_by_the_door() -> Plan {
  beds: List<Bed> = [
    may_bed("Herbs", 1, 1, 4),
    may_bed("Beans", 30, 10, 5, :top),
    may_bed("Tomatoes", 4, 25, 7),
    built(may_bed("Kale", 2, 18, 4)),
  ]

  fenced_yard(beds, width: 40, depth: 30)
}

fn random_months(edit rng: random.Rng) -> Months {
  first = rng.below(12)
  Months { first: Month.all[first], last: Month.all[(first + rng.below(4)) % 12] }
}

fn random_obstacle(edit rng: random.Rng) -> Obstacle {
  crown = Crown { clearance: rng.below(600), leaves: random_months(edit rng) }
  kind: Kind = match rng.below(3) {
    0 => :house
    1 => :fence
    else => :tree(crown)
  }

  Obstacle {
    name: "Obstacle",
    kind,
    area: area(rng.below(16) - 5, rng.below(14) - 5, rng.below(6) + 1, rng.below(6) + 1),
    height: kind.lowest_height() + rng.below(1000),
  }
}

fn random_bed(edit rng: random.Rng) -> Bed {
  season = random_months(edit rng)
  trellis = Trellis { side: Side.all[rng.below(4)], height: rng.below(900), leaves: season }
  Bed {
    name: "Bed",
    area: area(rng.below(8), rng.below(6), rng.below(3) + 1, rng.below(3) + 1),
    season,
    target: rng.below(90) + 1,
    trellis: if rng.below(2) == 0 { trellis } else { none },
  }
}

// A small yard anywhere on earth, crowded enough for its shadows to overlap.
pub fn random_yard(seed: u64) -> Plan {
  var rng = random.new(seed)
  Plan {
    site: Site { latitude: rng.below(18_001) - 9000, north: rng.below(360) },
    width: 10,
    depth: 8,
    obstacles: List.filled_by(rng.below(4) + 1, _ => random_obstacle(edit rng)),
    beds: List.filled_by(rng.below(2) + 1, _ => random_bed(edit rng)),
  }
}

// The same with up to four beds, of which some are built. Their seasons are a month or two.
pub fn crowded_yard(seed: u64) -> Plan {
  var rng = random.new(~seed), garden = random_yard(seed)
  garden.beds += List.filled_by(rng.below(3), _ => random_bed(edit rng))
  for edit each in garden.beds {
    first = Month.all[4 + rng.below(2)]
    each.season = Months { first, last: Month.all[Int(first) + rng.below(2)] }
    if edit each.trellis is some(trellis) { trellis.leaves = each.season }
    each.is_built = rng.below(3) == 0
  }

  garden
}
