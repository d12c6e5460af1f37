// The state of the interface, and what the gardener can do to it. It knows nothing of the screen.
import ./calendar { Day, Months }
import ./grid { Cell }
import ./pick { Pick }
import ./plan { Plan }

// What the map's colors show.
pub type Lens = season | day

pub data App {
  garden: Plan,
  cursor: Cell,
  lens: Lens = :season,
  day: Day = Day { month: :jun, part: :middle },
  has_quit: Bool = false,
}

pub fn App.new(take garden: Plan) -> App { App { cursor: garden.yard().middle(), garden } }

pub fn App.picked(self) -> Pick? { pick.at(@garden, @cursor) }

pub fn App.season(self) -> Months { @garden.growing_season() }

// The days that the map shows the worst of.
pub fn App.days(self) -> List<Day> {
  if @lens is :season { @season().days() } else { [@day] }
}

pub fn App.move(edit self, right: Int, down: Int) {
  if @cursor.moved(right, down) is some(cell) { @cursor = cell }
}

pub fn App.next_lens(edit self) { @lens = Lens.all[(Int(@lens) + 1) % Lens.all.size] }

pub fn App.change_day(edit self, count: Int) {
  if @lens is :season { @lens = :day } else { @day = @day.after(count) }
}
