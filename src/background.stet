// Runs the search for a layout on another thread, so that the screen keeps answering keys.
import cores
import tasks { Notify }
import ./app { App }
import ./arrange { Outcome }
import ./plan { Plan }

// The view has to be drawn again when this is woken.
pub const answered = Notify.new()

const asked = Notify.new()

pub type Progress = running | ended(Outcome) | crashed

// The plan that the screen is waiting to have arranged.
pub type Request { garden: Plan? = none, progress: Progress = :running }

pub shared port Requests = Request { ask, unanswered, answer }

pub fn Request.new() -> Request { Request {} }

// Asking for another plan, or for none, stops the search that's running.
fn Request.ask(edit self, garden: Plan?) -> Progress {
  if garden != @garden {
    self = Request { garden }
    asked.wake_all()
  }

  @progress
}

fn Request.unanswered(self) -> Plan? {
  if @progress is :running { @garden } else { none }
}

fn Request.answer(edit self, garden: Plan, progress: Progress) {
  if @garden == garden {
    @progress = progress
    answered.wake_all()
  }
}

// Starts or stops the search to match the screen, and hands over its outcome once there is one.
pub fn follow(edit state: App) {
  match Requests.ask(if state.mode is :searching { some(state.garden) } else { none }) {
    :running => {}
    :ended(outcome) => state.finish_search(outcome)
    :crashed => state.stop_arranging("The search failed, and nothing was changed.")
  }
}

// It's still `running` if it was canceled. A panic ends only the search, as it does only a key.
fn search(garden: Plan) -> Progress {
  outcome = tasks.isolated(() => cores.compute(() => arrange.arrange(garden))) catch _ {
    return if tasks.is_canceled() { :running } else { :crashed }
  }

  :ended(outcome else return :running)
}

// Answers requests until it's canceled.
pub fn serve() {
  while not tasks.is_canceled() {
    :ok(garden) = asked.wait_for_item(() => Requests.unanswered()) else continue
    Requests.answer(garden, tasks.cancel_on_wake(asked, () => search(garden)))
  }
}
