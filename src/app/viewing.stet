// Choosing the season, the day and the time that are shown. None of it changes the plan.
part of app

// What the map's colors show.
pub type Lens = season | day | shadows

pub fn App.season(self) -> Months {
  @garden.beds.get(@season_bed)?.season else @garden.growing_season()
}

// Adding or removing a bed can renumber the others, so the one whose season is shown is found
// again.
fn App.follow_season_bed(edit self, after: Plan) {
  if after.beds.size != @garden.beds.size and @garden.beds.get(@season_bed) is some(shown) {
    @season_bed = after.beds.find(shown) else 0
  }
}

// Moves the cursor to the next bed, or the one before for a `count` of -1, and shows its season.
pub fn App.visit_next_bed(edit self, count: Int) {
  beds = @as_shown().garden.beds
  last = beds.get(@season_bed) else return
  if last.area.has(@cursor) { @season_bed = (@season_bed + count).floor_mod(beds.size) }
  @cursor = beds[@season_bed].area.middle()
}

// The days that the map shows the worst of.
pub fn App.days(self) -> List<Day> {
  if @lens is :season { @season().days() } else { [@day] }
}

// The sun at the time that's shown, unless it's down.
pub fn App.ray(self) -> Ray? { @garden.site.ray(@day, @step) }

pub fn App.next_lens(edit self) {
  @lens = Lens.all[(Int(@lens) + 1) % Lens.all.size]
  @is_playing = false
}

pub fn App.change_day(edit self, count: Int) {
  if @lens is :season { @lens = :day } else { @day = @day.after(count) }
}

// Moves the sun by some steps. It skips the night, and stays on the same day.
pub fn App.change_time(edit self, count: Int) {
  @lens = :shadows
  rays = @garden.site.rays(@day)
  if rays.is_empty() { return }
  @step = match rays.find_where(ray => ray.step == @step) {
    some(now) => rays[(now + count).floor_mod(rays.size)].step
    none => rays[if count > 0 { 0 } else { rays.size - 1 }].step
  }
}

pub fn App.toggle_play(edit self) {
  @lens = :shadows
  @is_playing = not @is_playing
}

pub fn App.show_measurements(edit self) { @page = :measurements(sheet.lines(@garden)) }
