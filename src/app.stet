// The state of the interface, and what the gardener can do to it. It knows nothing of the screen.
import ./arrange { Outcome }
import ./calendar { Day, Months }
import ./fields { Subject }
import ./form { Form }
import ./grid { Area, Cell }
import ./pick { Pick }
import ./plan { Plan }
import ./proposal { Proposal }
import ./search { Answer, Goal }
import ./sheet
import ./suggest { Suggestion }
import ./sun { Ray, Step }
import ./tool { Tool }
import ./verdict { is_sunny }

// What the map's colors show.
pub type Lens = season | day | shadows

// What the keys do.
pub type Mode = pointing | drawing(tool: Tool, start: Cell) | holding(Pick) | proposing(Proposal)

// Text that's open over the map.
pub type Page = help | measurements(List<Text>)

pub data App {
  garden: Plan,
  // The plan as it was before each change.
  past: List<Frozen<Plan>> = [],
  // Whether the last change was a move of what's held, so that the next is undone along with it.
  is_sliding: Bool = false,
  // The bed whose season the map shows, which is the last one that was held or edited.
  season_bed: Size = 0,
  // The bed that k or Tab last went to in a proposal. A kept bed can be under another, or cover it.
  top_bed: Size? = none,
  // The search that's running. The plan and the mode stay as they are until it ends.
  searching_for: Goal? = none,
  // Places for the bed that's held. Any change but taking one of them clears them.
  suggestions: List<Suggestion> = [],
  page: Page? = none,
  form: Form? = none,
  // A message, which stays until the next key.
  notice: Text = "",
  cursor: Cell,
  mode: Mode = :pointing,
  // Why the plan isn't saved, for as long as it isn't.
  save_problem: Text = "",
  lens: Lens = :season,
  day: Day = Day { month: :jun, part: :middle },
  step: Step = 9 * sun.steps_per_hour,
  is_playing: Bool = false,
  is_zoomed_out: Bool = false,
  has_quit: Bool = false,
}

pub fn App.new(take garden: Plan) -> App { App { cursor: garden.yard().middle(), garden } }

// The thing that's over any others in its place.
pub fn App.lifted(self) -> Pick? {
  match @mode {
    :holding(held) => held
    :proposing(_) => :bed(try @top_bed)
    :pointing | :drawing(_, _) => none
  }
}

pub fn App.picked(self) -> Pick? {
  if @lifted() is some(top) and top.stands_on(@garden, @cursor) { return top }
  match @mode {
    :pointing | :proposing(_) => pick.at(@garden, @cursor)
    :drawing(_, _) => none
    :holding(held) => held
  }
}

// Adding or removing a bed can renumber the others, so the one whose season is shown is found
// again.
fn App.follow_season_bed(edit self, after: Plan) {
  if after.beds.size != @garden.beds.size and @garden.beds.get(@season_bed) is some(shown) {
    @season_bed = after.beds.find(shown) else 0
  }
}

fn App.change(edit self, take after: Plan) {
  @is_sliding = false
  @suggestions.clear()
  @follow_season_bed(after)
  if after != @garden { @past.push(Frozen.of(replace(edit @garden, after))) }
}

pub fn App.undo(edit self) {
  before = @past.pop() else return @notice.add("There's nothing to undo.")
  @let_go()
  @follow_season_bed(before)
  @garden = before
}

pub fn App.open_form(edit self, subject: Subject) {
  // The yard's form can add and remove fences, which changes what a Pick refers to.
  if subject is :yard { @let_go() }
  @form = Form { subject, draft: @garden }
}

// The thing that a key acts on. If there's none, the gardener is told how to choose one.
fn App.chosen(edit self) -> Pick? {
  picked = @picked()
  if picked is none { @notice = "Move the cursor onto something first." }
  picked
}

pub fn App.edit_picked(edit self) {
  if @chosen() is some(picked) { @open_form(:thing(picked)) }
}

pub fn App.remove_picked(edit self) {
  picked = @chosen() else return
  var after = copy @garden
  picked.remove(edit after)
  @notice = "Removed {picked.name_in(@garden)}. Press u to bring it back."
  @let_go()
  @change(after)
}

pub fn App.raise_picked(edit self, by: i16) {
  claim if by >= 0 { @garden.is_raised_from(old @garden) }

  picked = @chosen() else return
  var after = copy @garden
  if picked.raise(edit after, by) {
    @change(after)
  } else {
    @notice = "Press e to change its height or its trellis."
  }
}

pub fn App.start_drawing(edit self, chosen: Tool) {
  @let_go()
  @mode = :drawing(chosen, @cursor)
}

// The area that's being drawn.
pub fn App.sketch(self) -> Area? {
  if @mode is :drawing(chosen, start) { chosen.outline(start, @cursor) } else { none }
}

// The new thing joins the plan only when its form is finished.
pub fn App.finish_drawing(edit self) {
  :drawing(chosen, _) = @mode else return
  area = @sketch() else return @notice.add("That would pass the end of the map.")
  var draft = copy @garden
  added = chosen.add(edit draft, area)
  @form = Form { subject: :thing(added), draft }
  @mode = :pointing
  @cursor = area.middle()
}

pub fn App.finish_form(edit self) {
  done = @form.take() else return
  @change(done.draft)
  if done.subject is :thing(:bed(which)) { @season_bed = which }
  if @mode is :holding(held) { @hold(held) }
}

pub fn App.turn_north(edit self, degrees: Int) {
  var after = copy @garden
  after.site.north = (after.site.north + degrees).floor_mod(360)
  @change(after)
}

pub fn App.show_measurements(edit self) { @page = :measurements(sheet.lines(@garden)) }

pub fn App.season(self) -> Months {
  @garden.beds.get(@season_bed)?.season else @garden.growing_season()
}

// The days that the map shows the worst of.
pub fn App.days(self) -> List<Day> {
  if @lens is :season { @season().days() } else { [@day] }
}

pub fn App.move(edit self, right: Int, down: Int) {
  if @mode is :holding(held) {
    @suggestions.clear()
    if held.area(@garden).moved(right, down) is some(area) { @slide(held, area) }
  } else {
    @move_cursor(right, down)
  }
}

pub fn App.move_cursor(edit self, right: Int, down: Int) {
  if @cursor.moved(right, down) is some(cell) { @cursor = cell }
}

fn App.slide(edit self, held: Pick, area: Area) {
  if area == held.area(@garden) { return }
  if not @is_sliding { @past.push(Frozen.of(@garden)) }
  @is_sliding = true
  held.place(edit @garden, area)
  @cursor = area.middle()
}

fn App.hold(edit self, held: Pick) {
  @let_go()
  @mode = :holding(held)
  @cursor = held.area(@garden).middle()
  if held is :bed(which) { @season_bed = which }
}

pub fn App.let_go(edit self) {
  @mode = :pointing
  @top_bed = none
  @is_sliding = false
  @suggestions.clear()
}

pub fn App.toggle_hold(edit self) {
  if @mode is :holding(_) { return @let_go() }
  if @chosen() is some(picked) { @hold(picked) }
}

// Picks up the next thing in the plan, or the one before for a `count` of -1.
pub fn App.hold_next(edit self, count: Int) {
  things = pick.all(@garden)
  if things.is_empty() { return @notice.add("Nothing is drawn yet.") }
  next = if @mode is :holding(held) and things.find(held) is some(now) {
    now + count
  } else {
    min(count, 0)
  }

  @hold(things[next.floor_mod(things.size)])
}

pub fn App.is_searching(self) -> Bool { @searching_for is not none }

pub fn App.is_arranging(self) -> Bool { @searching_for == :layout or @mode is :proposing(_) }

pub fn App.search_for_places(edit self) {
  some(:bed(which)) =
    @picked() else return @notice.add("Pick up a bed first, with Tab, or draw one with b.")
  bed = @garden.beds[which]
  if bed.is_built { return @notice.add("{bed.name} is already built.") }
  @searching_for = :places(which)
}

pub fn App.search_for_layout(edit self) {
  @let_go()
  @searching_for = :layout
}

pub fn App.stop_search(edit self) { @searching_for = none }

// After a panic in the search.
pub fn App.fail_search(edit self) {
  @stop_search()
  @notice = "The search failed, and nothing was changed."
}

pub fn App.finish_search(edit self, take answer: Answer) {
  claim @garden == old @garden and @past == old @past

  @stop_search()
  match take answer {
    :places(bed, places) => @offer_places(bed, places)
    :layout(outcome) => @offer_layout(outcome)
  }
}

fn App.offer_places(edit self, bed: Size, take places: List<Suggestion>) {
  @hold(:bed(bed))
  @suggestions = places
  if @suggestions.is_empty() {
    @notice = "No place has room for it and a path, without shading another bed."
  }
}

fn App.offer_layout(edit self, take outcome: Outcome) {
  match take outcome {
    :found(offer) => @mode = :proposing(offer)
    :nothing_better => @notice = "Found nothing better than this layout."
    :no_room => @notice = "Found no room for them all, with paths and without shading a built bed."
    :no_unbuilt_bed => @notice = "There's no bed to move. Only unbuilt beds are arranged."
  }
}

pub fn App.take_suggestion(edit self, index: Size) {
  if @mode is :holding(held) and @suggestions.get(index)?.area is some(area) { @slide(held, area) }
}

// What the screen shows, which is the proposal's layout while there is one.
pub fn App.as_shown(self) -> App {
  claim result
    == App { ..self, garden: if @mode is :proposing(offer) { offer.after } else { @garden } }

  if @mode is :proposing(offer) { App { ..self, garden: offer.after } } else { self }
}

// Moves the cursor to the next bed, or the one before for a `count` of -1, and shows its season.
pub fn App.visit_next_bed(edit self, count: Int) {
  beds = @as_shown().garden.beds
  last = beds.get(@season_bed) else return
  if last.area.has(@cursor) { @season_bed = (@season_bed + count).floor_mod(beds.size) }
  @cursor = beds[@season_bed].area.middle()
  if @mode is :proposing(_) { @top_bed = @season_bed }
}

// Puts the proposal's bed at the cursor back as she has it, or a kept one back as it was proposed.
pub fn App.keep_picked(edit self) {
  claim @garden == old @garden and @past == old @past
  claim if (old self).mode is not :proposing(_) { self == old self }

  // The picked bed goes to the other of its two places, and every other bed stays as it's shown.
  claim if (old self).mode is :proposing(was) {
    @mode is :proposing(shown)
      and shown.before == was.before
      and shown.found == was.found
      and every i, bed in shown.after.beds {
        if (old self).as_shown().picked() != :bed(i) {
          bed == was.after.beds[i]
        } else if was.after.beds[i] == was.before.beds[i] {
          bed == was.found.beds[i]
        } else {
          bed == was.before.beds[i]
        }
      }
  }

  // No bed moves unless the cursor was on it, and the cursor goes along.
  claim if (old self).mode is :proposing(was) and @mode is :proposing(shown) {
    every i, bed in was.after.beds {
      shown.after.beds[i] == bed
        or (bed.area.has(old @cursor) and @cursor == shown.after.beds[i].area.middle())
    }
  }

  picked = @as_shown().picked()
  if edit @mode is :proposing(offer) {
    if picked is some(:bed(which)) and offer.can_keep(which) {
      offer.toggle_kept(which)
      @cursor = offer.after.beds[which].area.middle()
      @top_bed = which
    } else {
      @notice = "There's nothing to keep. k keeps a bed that the proposal moves or turns."
    }
  }
}

pub fn App.take_proposal(edit self) {
  // It's one change, from the plan that the proposal was judged against to the one that it showed.
  // It's refused just if that layout isn't allowed or isn't better, and then the proposal stays
  // open.
  claim if (old self).mode is :proposing(shown) {
    if proposal.is_allowed(shown.before, shown.after)
        and proposal.is_better(shown.proposed, shown.now) {
      old @garden == shown.before
        and @garden == shown.after
        and @mode is :pointing
        and (@garden == old @garden or @past.last() is some(last) and last.value == old @garden)
    } else {
      self == App { ..old self, notice: @notice }
    }
  } else {
    self == old self
  }

  // No built bed moves or turns, and none that's sunny stops being so.
  claim every i, bed in (old @garden).beds {
    if bed.is_built {
      @garden.beds[i] == bed and (not is_sunny(old @garden, i) or is_sunny(@garden, i))
    }
  }

  // A proposal with no bed kept is always taken.
  claim if (old self).mode is :proposing(shown) and shown.after == shown.found {
    @mode is :pointing
  }

  // What's taken is allowed and better, and the beds get the hours and verdicts that were shown.
  claim if (old self).mode is :proposing(shown) and @mode is :pointing {
    proposal.is_allowed(old @garden, @garden)
      and proposal.are_verdicts_of(shown.now, old @garden)
      and proposal.are_verdicts_of(shown.proposed, @garden)
      and proposal.is_better(shown.proposed, shown.now)
  }

  :proposing(offer) = @mode else return
  if offer.before != @garden { panic("the plan can't change under a proposal") }
  if offer.flaw() is not none {
    return @notice.add("Not taken. Change which beds are kept with k, or drop it with Esc.")
  }

  @change(offer.after)
  @let_go()
  @notice = "Took the proposal. Press u to put the beds back."
}

pub fn App.turn_picked(edit self) {
  picked = @chosen() else return
  var after = copy @garden
  picked.turn(edit after)
  @change(after)
  @hold(picked)
}

pub fn App.next_lens(edit self) {
  @lens = Lens.all[(Int(@lens) + 1) % Lens.all.size]
  @is_playing = false
}

pub fn App.change_day(edit self, count: Int) {
  if @lens is :season { @lens = :day } else { @day = @day.after(count) }
}

// The sun at the time that's shown, unless it's down.
pub fn App.ray(self) -> Ray? { @garden.site.ray(@day, @step) }

// Moves the sun by some steps. It skips the night, and stays on the same day.
pub fn App.change_time(edit self, count: Int) {
  @lens = :shadows
  rays = @garden.site.rays(@day)
  if rays.is_empty() { return }
  @step = match rays.find_where(ray => ray.step == @step) {
    some(now) => rays[(now + count).floor_mod(rays.size)].step
    none => rays[if count > 0 { 0 } else { rays.size - 1 }].step
  }
}

pub fn App.toggle_play(edit self) {
  @lens = :shadows
  @is_playing = not @is_playing
}
