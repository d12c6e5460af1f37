// Runs the searches on another thread, so that the screen keeps answering keys.
import cores
import tasks { Notify }
import ./app { App }
import ./plan { Plan }
import ./search { Answer, Goal }

// The view has to be drawn again when this is woken.
pub const answered = Notify.new()

const asked = Notify.new()

// The screen waits this long for a bed's places, so a key that's typed straight after s usually has
// them to act on. It leaves time to say that it's searching, or to stop, within a second.
const patience = 500ms

pub data Question { garden: Plan, goal: Goal }

pub type Progress = running | finished(Answer) | crashed

// What the screen is waiting for.
pub type Request { question: Question? = none, latest: Progress = :running }

pub shared port Requests = Request { ask, progress, unanswered, answer }

pub fn Request.new() -> Request { Request {} }

// Asking another question, or none, stops the search that's running. Returns false if it's the
// same.
fn Request.ask(edit self, question: Question?) -> Bool {
  if question == @question { return false }
  self = Request { question }
  asked.wake_all()
  true
}

fn Request.progress(self) -> Progress { @latest }

fn Request.unanswered(self) -> Question? {
  if @latest is :running { @question } else { none }
}

fn Request.answer(edit self, question: Question, progress: Progress) {
  if @question == question {
    @latest = progress
    answered.wake_all()
  }
}

// Starts or stops a search to match the screen, and hands over its answer once there is one.
pub fn follow(edit state: App) {
  question = state.searching_for.map(goal => Question { garden: state.garden, goal })
  if Requests.ask(question) and state.searching_for is some(:places(_)) {
    _ = answered.wait_until(patience, () => Requests.progress() is not :running)
  }

  match Requests.progress() {
    :running => {}
    :finished(answer) => state.finish_search(answer)
    :crashed => state.fail_search()
  }
}

// It's still `running` if it was canceled. A panic ends only the search, as it does only a key.
fn work_out(question: Question) -> Progress {
  ended = tasks.isolated(
    () => cores.compute(() => search.run(question.garden, question.goal))
  ) catch _ {
    return if tasks.is_canceled() { :running } else { :crashed }
  }

  if ended is some(answer) { :finished(answer) } else { :running }
}

// Answers requests until it's canceled.
pub fn serve() {
  while not tasks.is_canceled() {
    :ok(question) = asked.wait_for_item(() => Requests.unanswered()) else continue
    Requests.answer(question, tasks.cancel_on_wake(asked, () => work_out(question)))
  }
}
