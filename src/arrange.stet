// Looks for a better layout of all the unbuilt beds. proposal.stet judges the best one that it
// finds, so what a proposal promises doesn't rest on the search.
import ./layout { Layout, Search, leaves_paths }
import ./places
import ./plan { Plan }
import ./proposal { Proposal }
import ./shuffle
import ./survey { Spot }

pub type Outcome = found(Proposal) | nothing_better | no_room | no_unbuilt_bed

pub fn arrange(garden: Plan) -> Outcome {
  claim (result is :no_unbuilt_bed) == garden.beds.all(bed => bed.is_built)
  claim if result is :found(offer) {
    offer.own.plan == garden and offer.shown.plan == offer.found.plan
  }

  if garden.beds.all(bed => bed.is_built) { return :no_unbuilt_bed }
  var (search, bare) = Search.start(garden)
  var best = best_first_move(edit search, bare)
  search.settle(edit best)
  shuffle.explore(edit search, edit best)
  if not search.cost(best).is_allowed() { return :no_room }

  :found(Proposal.of(garden, search.plan_of(best)) catch flaw {
    if flaw is not :no_better { panic("the search keeps to the rules") }
    return :nothing_better
  })
}

// The best layout that's one move from the drawing. The drawing needn't be allowed, so any other
// bed that's misplaced or has no path is lifted.
fn best_first_move(edit search: Search, bare: Layout) -> Layout {
  var best = copy bare
  for moved in copy search.unbuilt {
    var spots = copy bare.spots
    for which in search.unbuilt {
      area = search.garden.beds[which].area
      if which != moved and places.has_room(search.garden, area) and leaves_paths(spots, area) {
        spots[which] = Spot { area }
      }
    }

    var trial = search.measured(spots)
    _ = search.move_to_best(edit trial, moved)
    if search.cost(trial) < search.cost(best) { best = trial }
  }

  best
}
