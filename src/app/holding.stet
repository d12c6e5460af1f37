// Pointing at a thing, picking it up and sliding it.
part of app

pub data Hold {
  thing: Pick,
  // Whether the last change was a move of it, so that the next is undone along with that.
  is_sliding: Bool = false,
  // Places for it, if it's a bed. Any change but taking one of them clears them.
  suggestions: List<Suggestion> = [],
}

pub fn App.held(self) -> Pick? {
  if @mode is :holding(hold) { hold.thing } else { none }
}

pub fn App.suggestions(self) -> [Suggestion] {
  if @mode is :holding(hold) { hold.suggestions } else { [] }
}

// Of the things that stand on this cell, the one that's drawn and that a key acts on.
pub fn App.on_top_at(self, cell: Cell) -> Pick? {
  foremost = if @mode is :proposing(_, some(which)) { some(Pick.bed(which)) } else { @held() }
  if foremost is some(thing) and thing.stands_on(@garden, cell) { return thing }
  pick.standing_at(@garden, cell)
}

// What's held, or else what's at the cursor.
pub fn App.picked(self) -> Pick? {
  match @mode {
    :pointing | :proposing(_, _) => @on_top_at(@cursor) else pick.tree_over(@garden, @cursor)
    :drawing(_, _) => none
    :holding(hold) => hold.thing
  }
}

// The thing that a key acts on. If there's none, the gardener is told how to choose one.
fn App.chosen(edit self) -> Pick? {
  picked = @picked()
  if picked is none { @notice = "Move the cursor onto something first." }
  picked
}

fn App.hold(edit self, thing: Pick, take suggestions: List<Suggestion> = []) {
  @mode = :holding(Hold { thing, suggestions })
  @cursor = thing.area(@garden).middle()
  if thing is :bed(which) { @season_bed = which }
}

// Puts down what's held, or drops a sketch or a proposal.
pub fn App.let_go(edit self) { @mode = :pointing }

pub fn App.toggle_hold(edit self) {
  if @mode is :holding(_) { return @let_go() }
  if @chosen() is some(picked) { @hold(picked) }
}

// Picks up the next thing in the plan, or the one before for a `count` of -1.
pub fn App.hold_next(edit self, count: Int) {
  things = pick.all(@garden)
  if things.is_empty() { return @notice.add("Nothing is drawn yet.") }
  next = if @held() is some(held) and things.find(held) is some(now) {
    now + count
  } else {
    min(count, 0)
  }

  @hold(things[next.floor_mod(things.size)])
}

// Moves what's held, or else the cursor.
pub fn App.move(edit self, right: Int, down: Int) {
  if edit @mode is :holding(hold) {
    hold.suggestions.clear()
    if hold.thing.area(@garden).moved(right, down) is some(area) { @slide_to(area) }
  } else {
    @move_cursor(right, down)
  }
}

pub fn App.move_cursor(edit self, right: Int, down: Int) {
  if @cursor.moved(right, down) is some(cell) { @cursor = cell }
}

fn App.slide_to(edit self, area: Area) {
  :holding(hold) = edit @mode else panic("only what's held slides")
  if area == hold.thing.area(@garden) { return }
  if not hold.is_sliding { @past.push(Frozen.of(@garden)) }
  hold.is_sliding = true
  hold.thing.place(edit @garden, area)
  @cursor = area.middle()
}

pub fn App.take_suggestion(edit self, index: Size) {
  if @suggestions().get(index)?.area is some(area) { @slide_to(area) }
}
