// Looking over a proposal, keeping beds out of it and taking it.
part of app

pub fn App.is_proposing(self) -> Bool { @mode is :proposing(_, _) }

// What the screen shows, which is the proposal's layout while there is one.
pub fn App.as_shown(self) -> App {
  claim result
    == App { ..self, garden: if @mode is :proposing(offer, _) { offer.after } else { @garden } }

  if @mode is :proposing(offer, _) { App { ..self, garden: offer.after } } else { self }
}

// The bed that's visited comes to the top, so that k acts on it even if it was under another.
pub fn App.visit_next_proposed_bed(edit self, count: Int) {
  @visit_next_bed(count)
  if edit @mode is :proposing(_, top_bed) { top_bed = @season_bed }
}

// Puts the proposal's bed at the cursor back as she has it, or a kept one back as it was proposed.
pub fn App.keep_picked(edit self) {
  claim @garden == old @garden and @past == old @past
  claim if not (old self).is_proposing() { self == old self }

  // The picked bed goes to the other of its two places, and every other bed stays as it's shown.
  claim if (old self).mode is :proposing(was, _) {
    @mode is :proposing(shown, _)
      and shown.before == was.before
      and shown.found == was.found
      and every i, bed in shown.after.beds {
        if (old self).as_shown().picked() != :bed(i) {
          bed == was.after.beds[i]
        } else if was.after.beds[i] == was.before.beds[i] {
          bed == was.found.beds[i]
        } else {
          bed == was.before.beds[i]
        }
      }
  }

  // No bed moves unless the cursor was on it, and the cursor goes along.
  claim if (old self).mode is :proposing(was, _) and @mode is :proposing(shown, _) {
    every i, bed in was.after.beds {
      shown.after.beds[i] == bed
        or (bed.area.has(old @cursor) and @cursor == shown.after.beds[i].area.middle())
    }
  }

  picked = @as_shown().picked()
  if edit @mode is :proposing(offer, top_bed) {
    if picked is some(:bed(which)) and offer.can_keep(which) {
      offer.toggle_kept(which)
      @cursor = offer.after.beds[which].area.middle()
      top_bed = which
    } else {
      @notice = "There's nothing to keep. k keeps a bed that the proposal moves or turns."
    }
  }
}

pub fn App.take_proposal(edit self) {
  // It's one change, from the plan that the proposal was judged against to the one that it showed.
  // It's refused just if that layout isn't allowed or isn't better, and then the proposal stays
  // open.
  claim if (old self).mode is :proposing(shown, _) {
    if proposal.is_allowed(shown.before, shown.after)
        and proposal.is_better(shown.proposed, shown.now) {
      old @garden == shown.before
        and @garden == shown.after
        and @mode is :pointing
        and (@garden == old @garden or @past.last() is some(last) and last.value == old @garden)
    } else {
      self == App { ..old self, notice: @notice }
    }
  } else {
    self == old self
  }

  // No built bed moves or turns, and none that's sunny stops being so.
  claim every i, bed in (old @garden).beds {
    if bed.is_built {
      @garden.beds[i] == bed and (not is_sunny(old @garden, i) or is_sunny(@garden, i))
    }
  }

  // A proposal with no bed kept is always taken.
  claim if (old self).mode is :proposing(shown, _) and shown.after == shown.found {
    @mode is :pointing
  }

  // What's taken is allowed and better, and the beds get the hours and verdicts that were shown.
  claim if (old self).mode is :proposing(shown, _) and @mode is :pointing {
    proposal.is_allowed(old @garden, @garden)
      and proposal.are_verdicts_of(shown.now, old @garden)
      and proposal.are_verdicts_of(shown.proposed, @garden)
      and proposal.is_better(shown.proposed, shown.now)
  }

  :proposing(offer, _) = @mode else return
  if offer.before != @garden { panic("the plan can't change under a proposal") }
  if offer.flaw() is not none {
    return @notice.add("Not taken. Change which beds are kept with k, or drop it with Esc.")
  }

  @change(offer.after)
  @let_go()
  @notice = "Took the proposal. Press u to put the beds back."
}
