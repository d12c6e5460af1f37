// Starting and ending a search. background.stet sees which one is wanted, and runs it.
part of app

pub fn App.is_searching(self) -> Bool { @searching_for is not none }

pub fn App.is_arranging(self) -> Bool { @searching_for == :layout or @is_proposing() }

pub fn App.search_for_places(edit self) {
  some(:bed(which)) =
    @picked() else return @notice.add("Pick up a bed first, with Tab, or draw one with b.")
  bed = @garden.beds[which]
  if bed.is_built { return @notice.add("{bed.name} is already built.") }
  @searching_for = :places(which)
}

pub fn App.search_for_layout(edit self) {
  @let_go()
  @searching_for = :layout
}

pub fn App.stop_search(edit self) { @searching_for = none }

// After a panic in the search.
pub fn App.fail_search(edit self) {
  @stop_search()
  @notice = "The search failed, and nothing was changed."
}

pub fn App.finish_search(edit self, take answer: Answer) {
  claim @garden == old @garden and @past == old @past

  @stop_search()
  match take answer {
    :places(bed, places) => @offer_places(bed, places)
    :layout(outcome) => @offer_layout(outcome)
  }
}

fn App.offer_places(edit self, bed: Size, take places: List<Suggestion>) {
  if places.is_empty() {
    @notice = "No place has room for it and a path, without shading another bed."
  }

  @hold(:bed(bed), places)
}

fn App.offer_layout(edit self, take outcome: Outcome) {
  match take outcome {
    :found(offer) => @mode = :proposing(offer, top_bed: none)
    :nothing_better => @notice = "Found nothing better than this layout."
    :no_room => @notice = "Found no room for them all, with paths and without shading a built bed."
    :no_unbuilt_bed => @notice = "There's no bed to move. Only unbuilt beds are arranged."
  }
}
