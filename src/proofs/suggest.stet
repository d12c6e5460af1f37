// Why one weak cell can rule out a place, and why no other place is kinder to the other beds.
part of suggest

// Whether each of these candidates that spoils no bed is chosen, or overlaps one that is.
spec fn passes_over_none(
  garden: Plan,
  which: Size,
  tried: [Candidate],
  chosen: [Suggestion],
) -> Bool {
  require which < garden.beds.size

  every candidate in tried {
    if spoils_no_bed(moved(garden, which, candidate.area), which) {
      any each in chosen { each.area.meets(candidate.area) }
    }
  }
}

proof fn short_cell_spoils(garden: Plan, which: Size, weak: WeakCell) {
  require which < garden.beds.size, weak.matters_in(garden, which)
  require sun_steps(garden, weak.day, weak.cell) < garden.beds[weak.bed].target
  claim not spoils_no_bed(garden, which)
}

proof fn matters_from_anywhere(garden: Plan, which: Size, weak: WeakCell, from: Area) {
  require which < garden.beds.size, weak.matters_in(moved(garden, which, from), which)
  claim weak.always_matters_in(garden, which)

  before = without_trellis(moved(garden, which, from), which)
  prove every to: Area {
    if is_free(garden, which, to) { weak.matters_in(moved(garden, which, to), which) }
  } by {
    bare_bed_spoils_nothing(before, without_trellis(moved(garden, which, to), which), which, to)
  }
}

proof fn no_place_is_kinder(garden: Plan, which: Size, area: Area) {
  require which < garden.beds.size, is_free(garden, which, area)
  require spoils_no_bed(moved(garden, which, area), which)
  claim every elsewhere: Area { keeps_sunny(garden, which, elsewhere, area) } by {
    bare = without_trellis(moved(garden, which, area), which)
    bare_bed_spoils_nothing(moved(garden, which, elsewhere), bare, which, area)
  }
}

// A bed with no trellis casts no shade, so it spoils no other bed if it's clear of them.
proof fn bare_bed_spoils_nothing(before: Plan, after: Plan, which: Size, area: Area) {
  require which < before.beds.size
  require every index, other in before.beds { index == which or not other.area.meets(area) }
  require after == Plan {
    ..before,
    beds: before.beds.with_item_at(which, Bed { ..before.beds[which], area, trellis: none }),
  }

  claim every other in 0..before.beds.size {
    if other != which and is_sunny(before, other) { is_sunny(after, other) }
  }

  prove every day: Day {
    every cell: Cell { sun_steps(before, day, cell) <= sun_steps(after, day, cell) }
  } by {
    no_cell_gains(after, before, day)
  }
}

proof fn no_cell_gains(before: Plan, after: Plan, day: Day) {
  require after.is_raised_from(before)
  claim every cell: Cell { sun_steps(after, day, cell) <= sun_steps(before, day, cell) } by {
    light.taller_never_adds_sun(before, after, day, cell)
  }
}
