// Pointing at a thing, picking it up and sliding it.
part of app

// The thing that's over any others in its place.
pub fn App.lifted(self) -> Pick? {
  match @mode {
    :holding(held) => held
    :proposing(_) => :bed(try @top_bed)
    :pointing | :drawing(_, _) => none
  }
}

pub fn App.picked(self) -> Pick? {
  if @lifted() is some(top) and top.stands_on(@garden, @cursor) { return top }
  match @mode {
    :pointing | :proposing(_) => pick.at(@garden, @cursor)
    :drawing(_, _) => none
    :holding(held) => held
  }
}

// The thing that a key acts on. If there's none, the gardener is told how to choose one.
fn App.chosen(edit self) -> Pick? {
  picked = @picked()
  if picked is none { @notice = "Move the cursor onto something first." }
  picked
}

fn App.hold(edit self, held: Pick) {
  @let_go()
  @mode = :holding(held)
  @cursor = held.area(@garden).middle()
  if held is :bed(which) { @season_bed = which }
}

pub fn App.let_go(edit self) {
  @mode = :pointing
  @top_bed = none
  @is_sliding = false
  @suggestions.clear()
}

pub fn App.toggle_hold(edit self) {
  if @mode is :holding(_) { return @let_go() }
  if @chosen() is some(picked) { @hold(picked) }
}

// Picks up the next thing in the plan, or the one before for a `count` of -1.
pub fn App.hold_next(edit self, count: Int) {
  things = pick.all(@garden)
  if things.is_empty() { return @notice.add("Nothing is drawn yet.") }
  next = if @mode is :holding(held) and things.find(held) is some(now) {
    now + count
  } else {
    min(count, 0)
  }

  @hold(things[next.floor_mod(things.size)])
}

pub fn App.move(edit self, right: Int, down: Int) {
  if @mode is :holding(held) {
    @suggestions.clear()
    if held.area(@garden).moved(right, down) is some(area) { @slide(held, area) }
  } else {
    @move_cursor(right, down)
  }
}

pub fn App.move_cursor(edit self, right: Int, down: Int) {
  if @cursor.moved(right, down) is some(cell) { @cursor = cell }
}

fn App.slide(edit self, held: Pick, area: Area) {
  if area == held.area(@garden) { return }
  if not @is_sliding { @past.push(Frozen.of(@garden)) }
  @is_sliding = true
  held.place(edit @garden, area)
  @cursor = area.middle()
}

pub fn App.take_suggestion(edit self, index: Size) {
  if @mode is :holding(held) and @suggestions.get(index)?.area is some(area) { @slide(held, area) }
}
