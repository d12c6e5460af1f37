// sunfall FILE [--print]
//
// Maps the sun in a yard. The plan is saved in FILE as it changes.
import cli
import file_changes
import io
import screen_io { ScreenIo }
import terminal
import extra/term_ui as ui
import ./app { App }
import ./keys
import ./plan { Plan }
import ./plan_file { PlanFile }
import ./sheet
import ./view

// Nothing is written but by a call that first checks for somebody else's changes.
claim never uses files except [file_changes.snapshot, file_changes.Snapshot.replace_if_unchanged]

// Maps how many hours of sun each spot in a yard gets, and keeps your plan in FILE.
data Options {
  file: cli.File,
  print: Bool,  // just print the beds' measurements
}

Options is cli.Cli { file as "FILE" }

// How long the program has to finish after a signal such as SIGTERM.
const time_to_stop = 5s

const save_interval = 300ms

type Failure { message: LogLine }

type State { app: App, file: PlanFile }

// The drawing goes on after a failure, and the save is tried again.
fn try_to_save(path: Path, edit state: State) {
  state.app.save_problem = ""
  state.file.save(path, state.app.garden) catch e { state.app.save_problem = "{e}" }
}

fn State.is_unsaved(self) -> Bool { @file.saved != @app.garden }

// A key can keep the timer waiting for seconds, so what's unsaved is saved before the key is acted
// on. Arrows are quick, and a slide would otherwise be written at every cell.
fn autosave(path: Path, edit state: State) {
  ui.intercept_keys(event => {
    if event is :key(key, _) and not keys.is_arrow(key) and state.is_unsaved() {
      try_to_save(path, edit state)
    }

    false
  })

  if state.is_unsaved() and ui.every("save", save_interval) { try_to_save(path, edit state) }
}

// Takes over the terminal, runs the view until it ends, and then puts the terminal back.
fn run_on_screen(path: Path, edit state: State) -> ui.Ending {
  // With no Alt, Esc and a quick second key are two keys.
  options = ui.Options { uses_mouse: false, uses_alt: false }
  (ending, received) = terminal.full_screen(time_to_stop, screen => with ScreenIo = screen.io() {
    ui.run(edit state, options, (edit draft, edit provider) => with ui.View = edit provider {
      autosave(path, edit draft)
      view.show(edit draft.app)
    })
  }) catch e {
    fail Failure { message: "can't use the terminal: {e}" }
  }

  // If a signal stopped the program, it exits by that signal once main has returned.
  if received is some(signal) { Signals.exit_with_signal(signal) }
  ending
}

fn print_sheet(garden: Plan) { Console.print(sheet.lines(garden).join("\n")) }

fn edit_plan(path: Path, take file: PlanFile) -> u8 {
  // Once the screen has closed, the plan is saved, or else this fails and prints it.
  claim if succeeds {
    after run_on_screen returned _ { PlanFile.save returned _ }
  }

  claim after run_on_screen returned _ { PlanFile.save returned _ or Console.print called }

  var state = State { app: App.new(file.saved else Plan.new()), file }

  // A first run saves the starting plan even if its form is never finished.
  if state.app.garden == Plan.new() { state.app.open_form(:yard) }
  ending = run_on_screen(path, edit state)

  state.file.save(path, state.app.garden) catch e {
    Console.print(plan_file.encode(state.app.garden))
    fail Failure { message: "can't save the plan, so it's printed above: {e}" }
  }

  if ending is :interrupted { return 130 }  // as a shell reports Ctrl-C
  print_sheet(state.app.garden)
  0
}

fn run(path: Path, only_prints: Bool) -> u8 {
  file = PlanFile.open(path) catch e { fail Failure { message: "can't read the plan: {e}" } }
  if not only_prints { return edit_plan(path, file) }
  print_sheet(file.saved
    else fail Failure { message: "can't read the plan: {io.error(path, :missing)}" })
  0
}

fn main() -> u8 {
  options = cli.read<Options>("sunfall") catch e { return cli.report(e) }
  run(options.file.path(), options.print) catch failure {
    io.report(1, "sunfall: {failure.message}")
  }
}
