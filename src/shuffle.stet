// Finds layouts that no series of better and better moves leads to, such as one with two beds
// swapped. It lifts some beds, puts them down afresh, lets them settle, and keeps what's better.
import random { Rng }
import ./grid { Area }
import ./layout { Layout, Search }
import ./survey { Spots }

// It stops once this many shuffles in a row have found nothing, or after this much work, which
// takes a second or two. Neither depends on the clock, so the same plan always gives the same
// layout.
const patience = 400
const max_work = 700_000_000

// The layout has to be settled, and it still is afterward.
pub fn explore(edit search: Search, edit best: Layout) {
  var rng = random.new(1), failures = 0
  limit = search.work + max_work
  while failures < patience and search.work < limit {
    failures += 1
    var trial = search.measured(shuffled(edit search, best.spots, edit rng))
    if search.cost(trial).lifted > search.cost(best).lifted { continue }

    search.settle(edit trial)
    if search.cost(trial) < search.cost(best) { (best, failures) = (trial, 0) }
  }
}

// A way to fill the yard from one of its corners, which finds room where it's tight.
data Packing {
  is_from_right: Bool,
  is_from_bottom: Bool,
  is_by_columns: Bool,
  // The chance that a bed is laid across the map, if it can be. At 0 and 1 they all line up.
  across: F64,
}

fn Packing.random(edit rng: Rng) -> Packing {
  Packing {
    is_from_right: rng.chance(0.5),
    is_from_bottom: rng.chance(0.5),
    is_by_columns: rng.chance(0.5),
    across: F64(rng.below(3)) / 2.0,
  }
}

// The area with the lowest of these is filled first.
fn Packing.order(self, area: Area, is_across: Bool) -> (Bool, Int, Int) {
  is_turned_wrong = (area.width() > area.depth()) != is_across
  x = if @is_from_right { -area.right } else { area.left }
  y = if @is_from_bottom { -area.bottom } else { area.top }
  if @is_by_columns { (is_turned_wrong, x, y) } else { (is_turned_wrong, y, x) }
}

// Lifts some of the beds, and either packs them or scatters them. One that finds no room stays
// lifted.
fn shuffled(edit search: Search, before: Spots, edit rng: Rng) -> Spots {
  var spots = copy before
  count = rng.between(1, search.unbuilt.size)
  for which in rng.sample(search.unbuilt, count) { spots[which] = none }

  var lifted = search.unbuilt.filter(which => spots[which] is none)
  rng.shuffle(edit lifted)
  packing = if rng.chance(0.5) { some(Packing.random(edit rng)) } else { none }
  for which in lifted {
    free = search.free_spots(spots, which)
    if packing is some(way) {
      is_across = rng.chance(way.across)
      spots[which] = free.min_by(spot => way.order(spot.area, is_across))
    } else if not free.is_empty() {
      // Drawing twice favors the brighter places.
      spots[which] = free[rng.below(rng.below(free.size) + 1)]
    }
  }

  spots
}
