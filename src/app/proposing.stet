// Looking over a proposal, keeping beds out of it and taking it.
part of app

pub fn App.is_proposing(self) -> Bool { @mode is :proposing(_, _) }

// What the screen shows, which is the proposal's layout while there is one.
pub fn App.as_shown(self) -> App {
  claim result == App {
    ..self,
    garden: if @mode is :proposing(offer, _) { offer.shown.plan } else { @garden },
  }

  if @mode is :proposing(offer, _) { App { ..self, garden: offer.shown.plan } } else { self }
}

// The bed that's visited comes to the top, so that k acts on it even if it was under another.
pub fn App.visit_next_proposed_bed(edit self, count: Int) {
  @visit_next_bed(count)
  if edit @mode is :proposing(_, top_bed) { top_bed = @season_bed }
}

// Puts the proposal's bed at the cursor back as she has it, or a kept one back as it was proposed.
pub fn App.keep_picked(edit self) {
  claim @garden == old @garden and @past == old @past
  claim if not (old self).is_proposing() { self == old self }

  // The picked bed goes to the other of its two places, and every other bed stays as it's shown.
  claim if (old self).mode is :proposing(was, _) {
    @mode is :proposing(offer, _)
      and offer.own.plan == was.own.plan
      and offer.found.plan == was.found.plan
      and every i, bed in offer.shown.plan.beds {
        if (old self).as_shown().picked() != :bed(i) {
          bed == was.shown.plan.beds[i]
        } else if was.shown.plan.beds[i] == was.own.plan.beds[i] {
          bed == was.found.plan.beds[i]
        } else {
          bed == was.own.plan.beds[i]
        }
      }
  }

  // No bed moves unless the cursor was on it, and the cursor goes along.
  claim if (old self).mode is :proposing(was, _) and @mode is :proposing(offer, _) {
    every i, bed in was.shown.plan.beds {
      offer.shown.plan.beds[i] == bed
        or (bed.area.has(old @cursor) and @cursor == offer.shown.plan.beds[i].area.middle())
    }
  }

  picked = @as_shown().picked()
  if edit @mode is :proposing(offer, top_bed) {
    if picked is some(:bed(which)) and offer.can_keep(which) {
      offer.toggle_kept(which)
      @cursor = offer.shown.plan.beds[which].area.middle()
      top_bed = which
    } else {
      @notice = "There's nothing to keep. k keeps a bed that the proposal moves or turns."
    }
  }
}

pub fn App.take_proposal(edit self) {
  // It's one change, from the plan that the proposal was judged against to the one that it showed.
  // It's refused just if that layout isn't allowed or isn't better, and then the proposal stays
  // open.
  claim if (old self).mode is :proposing(offer, _) {
    if proposal.is_allowed(offer.own.plan, offer.shown.plan)
        and proposal.is_better(offer.shown.beds, offer.own.beds) {
      old @garden == offer.own.plan
        and @garden == offer.shown.plan
        and @mode is :pointing
        and (@garden == old @garden or @past.last() is some(last) and last.value == old @garden)
    } else {
      self == App { ..old self, notice: @notice }
    }
  } else {
    self == old self
  }

  // No built bed moves or turns, and none that's sunny stops being so.
  claim every i, bed in (old @garden).beds {
    if bed.is_built {
      @garden.beds[i] == bed and (not is_sunny(old @garden, i) or is_sunny(@garden, i))
    }
  }

  // A proposal with no bed kept is always taken.
  claim if (old self).mode is :proposing(offer, _) and offer.shown.plan == offer.found.plan {
    @mode is :pointing
  }

  // What's taken is allowed and better, and the beds get the hours and verdicts that were shown.
  claim if (old self).mode is :proposing(offer, _) and @mode is :pointing {
    proposal.is_allowed(old @garden, @garden)
      and proposal.are_verdicts_of(offer.own.beds, old @garden)
      and proposal.are_verdicts_of(offer.shown.beds, @garden)
      and proposal.is_better(offer.shown.beds, offer.own.beds)
  }

  :proposing(offer, _) = @mode else return
  if offer.own.plan != @garden { panic("the plan can't change under a proposal") }
  if offer.flaw() is not none {
    return @notice.add("Not taken. Change which beds are kept with k, or drop it with Esc.")
  }

  @change(offer.shown.plan)
  @let_go()
  @notice = "Took the proposal. Press u to put the beds back."
}
