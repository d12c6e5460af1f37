// sunfall FILE [--print]
//
// Maps the sun in a yard. The plan is saved in FILE as it changes.
import cli
import file_changes
import io
import screen_io { ScreenIo }
import tasks
import terminal
import extra/term_ui as ui
import ./app { App }
import ./background { Requests }
import ./input
import ./plan { Plan }
import ./plan_file { PlanFile }
import ./sheet
import ./view

// Nothing is written but by a call that first checks for somebody else's changes.
claim never uses files except [file_changes.snapshot, file_changes.Snapshot.replace_if_unchanged]

// Maps how many hours of sun each spot in a yard gets, and keeps your plan in FILE.
data Options {
  file: cli.File,
  print: Bool,  // just print the beds' measurements
}

Options is cli.Cli { file as "FILE" }

// How long the program has to finish after a signal such as SIGTERM.
const time_to_stop = 5s

const save_interval = 300ms

type Failure { message: LogLine }

type State { app: App, file: PlanFile, pictures: view.Pictures = view.Pictures {} }

// The drawing goes on after a failure, and the save is tried again.
fn autosave(path: Path, edit file: PlanFile, edit state: App) {
  if file.saved == state.garden { return }
  state.save_problem = ""
  file.save(path, state.garden) catch e { state.save_problem = "{e}" }
}

fn run_view(path: Path, edit state: State) -> ui.Ending {
  // With no Alt, Esc and a quick second key are two keys.
  options = ui.Options { uses_mouse: false, uses_alt: false, redraw_on: background.answered }
  ui.run(edit state, options, (edit draft, edit provider) => with ui.View = edit provider {
    background.follow(edit draft.app)

    // A slow key keeps the timer waiting, so earlier changes are saved first.
    input.handle(
      edit draft.app,
      before_slow_key: (edit app) => autosave(path, edit draft.file, edit app),
    )
    view.show(draft.app, edit draft.pictures)
    if draft.file.saved != draft.app.garden and ui.every("save", save_interval) {
      autosave(path, edit draft.file, edit draft.app)
    }
  })
}

// Takes over the terminal, runs the view until it ends, and then puts the terminal back.
fn run_on_screen(path: Path, edit state: State) -> ui.Ending {
  (ending, received) = terminal.full_screen(time_to_stop, screen => {
    with ScreenIo = screen.io(), Requests = background.Request.new() {
      tasks.cancel_when(() => run_view(path, edit state), () => background.serve())
    }
  }) catch e {
    fail Failure { message: "can't use the terminal: {e}" }
  }

  // If a signal stopped the program, it exits by that signal once main has returned.
  if received is some(signal) { Signals.exit_with_signal(signal) }
  ending
}

fn print_sheet(garden: Plan) { Console.print(sheet.lines(garden).join("\n")) }

fn edit_plan(path: Path, take file: PlanFile) -> u8 {
  // Once the screen has closed, the plan is saved, or else this fails and prints it.
  claim if succeeds {
    after run_on_screen returned _ { PlanFile.save returned _ }
  }

  claim after run_on_screen returned _ { PlanFile.save returned _ or Console.print called }

  var state = State { app: App.new(file.saved else Plan.new()), file }

  // A first run saves the starting plan even if its form is never finished.
  if state.app.garden == Plan.new() { state.app.open_form(:yard) }
  ending = run_on_screen(path, edit state)

  state.file.save(path, state.app.garden) catch e {
    Console.print(plan_file.encode(state.app.garden))
    fail Failure { message: "can't save the plan, so it's printed above: {e}" }
  }

  if ending is :interrupted { return 130 }  // as a shell reports Ctrl-C
  print_sheet(state.app.garden)
  0
}

fn run(path: Path, only_prints: Bool) -> u8 {
  file = PlanFile.open(path) catch e { fail Failure { message: "can't read the plan: {e}" } }
  if not only_prints { return edit_plan(path, file) }
  print_sheet(file.saved
    else fail Failure { message: "can't read the plan: {io.error(path, :missing)}" })
  0
}

fn main() -> u8 {
  options = cli.read<Options>("sunfall") catch e { return cli.report(e) }
  run(options.file.path(), options.print) catch failure {
    io.report(1, "sunfall: {failure.message}")
  }
}
