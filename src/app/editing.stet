// Drawing things, changing them and taking changes back.
part of app

fn App.change(edit self, take after: Plan) {
  // It ends a slide, and the suggestions were for the plan as it was.
  if @held() is some(thing) { @mode = :holding(Hold { thing }) }
  @follow_season_bed(after)
  if after != @garden { @past.push(Frozen.of(replace(edit @garden, after))) }
}

pub fn App.undo(edit self) {
  before = @past.pop() else return @notice.add("There's nothing to undo.")
  @let_go()
  @follow_season_bed(before)
  @garden = before
}

pub fn App.open_form(edit self, subject: Subject) {
  // The yard's form can add and remove fences, which changes what a Pick refers to.
  if subject is :yard { @let_go() }
  @form = Form { subject, draft: @garden }
}

pub fn App.finish_form(edit self) {
  done = @form.take() else return
  @change(done.draft)
  if done.subject is :thing(:bed(which)) { @season_bed = which }
  if @held() is some(held) { @hold(held) }
}

pub fn App.edit_picked(edit self) {
  if @chosen() is some(picked) { @open_form(:thing(picked)) }
}

pub fn App.remove_picked(edit self) {
  picked = @chosen() else return
  var after = copy @garden
  picked.remove(edit after)
  @notice = "Removed {picked.name_in(@garden)}. Press u to bring it back."
  @let_go()
  @change(after)
}

pub fn App.raise_picked(edit self, by: i16) {
  claim if by >= 0 { @garden.is_raised_from(old @garden) }

  picked = @chosen() else return
  var after = copy @garden
  if picked.raise(edit after, by) {
    @change(after)
  } else {
    @notice = "Press e to change its height or its trellis."
  }
}

pub fn App.turn_picked(edit self) {
  picked = @chosen() else return
  var after = copy @garden
  picked.turn(edit after)
  @change(after)
  @hold(picked)
}

pub fn App.turn_north(edit self, degrees: Int) {
  var after = copy @garden
  after.site.north = (after.site.north + degrees).floor_mod(360)
  @change(after)
}

pub fn App.start_drawing(edit self, chosen: Tool) {
  @let_go()
  @mode = :drawing(chosen, @cursor)
}

// The area that's being drawn.
pub fn App.sketch(self) -> Area? {
  if @mode is :drawing(chosen, start) { chosen.outline(start, @cursor) } else { none }
}

// The new thing joins the plan only when its form is finished.
pub fn App.finish_drawing(edit self) {
  :drawing(chosen, _) = @mode else return
  area = @sketch() else return @notice.add("That would pass the end of the map.")
  var draft = copy @garden
  added = chosen.add(edit draft, area)
  @form = Form { subject: :thing(added), draft }
  @mode = :pointing
  @cursor = area.middle()
}
