// The state of the interface, and what the gardener can do to it. It knows nothing of the screen.
part app/editing, app/holding, app/proposing, app/searching, app/viewing

import ./arrange { Outcome }
import ./calendar { Day, Months }
import ./fields { Subject }
import ./form { Form }
import ./grid { Area, Cell }
import ./pick { Pick }
import ./plan { Plan }
import ./proposal { Proposal }
import ./search { Answer, Goal }
import ./sheet
import ./suggest { Suggestion }
import ./sun { Ray, Step }
import ./tool { Tool }
import ./verdict { is_sunny }

// What the keys do.
pub type Mode =
  | pointing
  | drawing(tool: Tool, start: Cell)
  | holding(Hold)
  // A kept bed can overlap another. The one that k or Tab last went to is on top.
  | proposing(offer: Proposal, top_bed: Size?)

// Text that's open over the map.
pub type Page = help | measurements(List<Text>)

pub data App {
  garden: Plan,
  // The plan as it was before each change.
  past: List<Frozen<Plan>> = [],

  cursor: Cell,
  mode: Mode = :pointing,
  // The search that's running. The plan and the mode stay as they are until it ends.
  searching_for: Goal? = none,
  has_quit: Bool = false,

  lens: Lens = :season,
  // The bed whose season the map shows, which is the last one that was held or edited.
  season_bed: Size = 0,
  day: Day = Day { month: :jun, part: :middle },
  step: Step = 9 * sun.steps_per_hour,
  is_playing: Bool = false,
  is_zoomed_out: Bool = false,

  page: Page? = none,
  form: Form? = none,
  // A message, which stays until the next key.
  notice: Text = "",
  // Why the plan isn't saved, for as long as it isn't.
  save_problem: Text = "",
}

pub fn App.new(take garden: Plan) -> App { App { cursor: garden.yard().middle(), garden } }
