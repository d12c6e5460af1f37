// A layout that a search is working on, and the best way to move one of its beds.
import ./grid { Area }
import ./places { Place }
import ./plan { Plan }
import ./sun
import ./survey { Spot, Spots, Survey }
import ./verdict { judge }

// `steps` has the hours of each bed that has a spot. An unbuilt bed has no spot while it's lifted,
// and a built one has none if it's misplaced, since no layout can mend that.
pub data Layout { spots: Spots, steps: List<Int> }

// Lower is better, and an earlier field outweighs those after it. A layout is allowed if the first
// two are 0. The next three are what's left of the rules for comparing, and the last breaks ties.
pub data Cost {
  lifted: Int = 0,
  // The steps by which the built beds that are sunny now fall short.
  harm: Int = 0,
  shady: Int = 0,
  steps_short: Int = 0,
  steps_lost: Int = 0,
  distance: Int = 0,
}

pub Cost is Ordered

pub fn Cost.is_allowed(self) -> Bool { @lifted == 0 and @harm == 0 }

// One bed on one of the surveyed days.
data Check { which: Size, day: Size }

pub type Search {
  pub readonly garden: Plan,
  pub readonly unbuilt: List<Size>,
  // These have an item for each bed.
  places: List<List<Place>>,
  must_stay_sunny: List<Bool>,
  // All that can change when the bed moves. The checks that last found less sun come first.
  checks: List<List<Check>>,
  surveys: List<Survey>,
  // A measure of the time spent, which is the same on every machine.
  pub readonly work: Int = 0,
}

// Returns the search, and the layout in which every unbuilt bed is lifted.
pub fn Search.start(garden: Plan) -> (Search, Layout) {
  surveys = survey.surveys(garden)
  var unbuilt = List<Size>(), spots: Spots = [], checks = List<Check>()
  for which, bed in garden.beds {
    if not bed.is_built { unbuilt.push(which) }
    spots.push(
      if bed.is_built and stands_clear(garden, which) { Spot { area: bed.area } } else { none }
    )
    for day, each in surveys {
      if bed.season.has(each.day.month) { checks.push(Check { which, day }) }
    }
  }

  count = garden.beds.size
  var search = Search {
    garden,
    unbuilt,
    places: garden.beds.map(bed => if bed.is_built {
      []
    } else {
      places.places_for(garden, surveys, bed)
    }),
    must_stay_sunny: List.filled_by(
      count,
      i => garden.beds[i].is_built and judge(garden, i).status is :sunny,
    ),
    checks: List.filled_by(
      count,
      i => checks.filter(check => check.which == i or garden.beds[i].trellis is not none),
    ),
    surveys,
  }

  bare = search.measured(spots)
  (search, bare)
}

// Whether a built bed is in the yard, and on top of nothing that can't move.
fn stands_clear(garden: Plan, which: Size) -> Bool {
  position = garden.beds[..which].count(bed => bed.is_built)
  verdict.clash(garden.without_unbuilt_beds(), position) is none
}

pub fn Search.measured(edit self, take spots: Spots) -> Layout {
  var steps = List.filled(spots.size, sun.steps_per_day)
  for which, slot in spots {
    spot = slot else continue
    for day in 0..@surveys.size {
      if @garden.beds[which].season.has(@surveys[day].day.month) {
        steps[which] = min(steps[which], @surveys[day].dimmest(spot.area, spots, edit @work))
      }
    }
  }

  Layout { spots, steps }
}

pub fn Search.cost(self, layout: Layout) -> Cost {
  var cost = Cost {}
  for which, bed in @garden.beds {
    spot = layout.spots[which] else {
      if not bed.is_built { cost.lifted += 1 }
      continue
    }

    short = max(bed.target - layout.steps[which], 0)
    if @must_stay_sunny[which] { cost.harm += short }
    if short > 0 { cost.shady += 1 }
    cost.steps_short += short
    cost.steps_lost += sun.steps_per_day - layout.steps[which]
    cost.distance += places.distance(bed, spot)
  }

  cost
}

// Whether there'd be a path between the area and each bed that has a spot.
pub fn leaves_paths(spots: Spots, area: Area) -> Bool {
  not spots.any(slot => slot is some(spot) and spot.area.meets(area, gap: plan.path_width))
}

// Where a lifted bed could be put down, from the most promising place to the least.
pub fn Search.free_spots(edit self, spots: Spots, which: Size) -> List<Spot> {
  @work += @places[which].size * spots.size
  @places[which].filter_map(place => {
    spot = place.spot(@garden.beds[which])
    if leaves_paths(spots, spot.area) { spot } else { none }
  })
}

// Gives the bed the best of all its places, with the others where they are. Returns false if that's
// no better than the layout as it is.
pub fn Search.move_to_best(edit self, edit layout: Layout, which: Size) -> Bool {
  var others = copy layout
  others.spots[which] = none
  if @garden.beds[which].trellis is not none { others = @measured(others.spots) }

  var best = @cost(layout), trial = copy others, has_moved = false
  for at in 0..@places[which].size {
    place = @places[which][at]
    spot = place.spot(@garden.beds[which])
    @work += others.spots.size
    if not leaves_paths(others.spots, spot.area) { continue }

    // At best the bed gets its ceiling and shades nothing, and no later place can do as well.
    trial.spots[which] = spot
    trial.steps.copy_from(others.steps)
    trial.steps[which] = place.ceiling
    if @cost(trial) >= best { break }

    if @stays_below(edit trial, which, best) {
      (layout, best, has_moved) = (copy trial, @cost(trial), true)
    }
  }

  has_moved
}

// Lowers the trial's steps to the true ones, now that this bed has moved. It gives up and returns
// false as soon as that makes the trial cost as much as the limit.
fn Search.stays_below(edit self, edit trial: Layout, moved: Size, limit: Cost) -> Bool {
  for at in 0..@checks[moved].size {
    check = @checks[moved][at]
    spot = trial.spots[check.which] else continue
    steps = @surveys[check.day].dimmest(spot.area, trial.spots, edit @work)
    if steps >= trial.steps[check.which] { continue }

    trial.steps[check.which] = steps
    @checks[moved].insert(0, @checks[moved].remove(at))
    if @cost(trial) >= limit { return false }
  }

  true
}

// Moves one bed at a time, until no such move gives a better layout.
pub fn Search.settle(edit self, edit layout: Layout) {
  var turn = 0, settled = 0
  while settled < @unbuilt.size {
    settled = if @move_to_best(edit layout, @unbuilt[turn]) { 1 } else { settled + 1 }
    turn = (turn + 1) % @unbuilt.size
  }
}

pub fn Search.plan_of(self, layout: Layout) -> Plan {
  var after = copy @garden
  for which in @unbuilt {
    spot = layout.spots[which] else panic("no bed is lifted")
    after.beds[which] = spot.given_to(after.beds[which])
  }

  after
}
