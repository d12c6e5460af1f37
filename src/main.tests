// These tests run the real main on a simulated machine, where waiting takes no time.
import tasks
import extra/tui
import server/scenarios {
  HostProcess, becomes_true, read_file, run_command, set_disk_fault, start_command, write_file,
}
import ./samples { area, bed, open_yard }

with scenarios

fn screen(program: HostProcess) -> Text {
  var pane = tui.Pane.new(80, 24, 0)
  _ = pane.push(program.terminal_output().bytes)
  pane.frame(0).text()
}

// Types the keys, and waits for the screen to show the text.
fn press(program: HostProcess, keys: Str, expected: Str) {
  program.type_text(keys)
  expect becomes_true(1s, () => screen(program).contains(expected))
}

fn is_saved(text: Str) -> Bool {
  becomes_true(1s, () => read_file("yard.json") is some(file) and file.contains(text))
}

fn with_plan(garden: Plan, scene: fn()) {
  scenarios.run(main, autostart: false, () => {
    write_file("yard.json", plan_file.encode(garden))
    scene()
  })
}

fn with_kale(scene: fn()) {
  with_plan(Plan { ..open_yard(), beds: [bed("Kale", area(3, 2, 8, 4))] }, scene)
}

fn open() -> HostProcess {
  program = start_command("yard.json", has_terminal: true)
  press(program, "", "Hours of sun")
  program
}

// Starting and quitting.

test "a new plan begins with the yard's form, and quitting saves it and prints its measurements" {
  scenarios.run(main, autostart: false, () => {
    program = open()
    press(program, "", "Your yard")
    program.type_text("51.5\r\r\r\r\r4\rb\rKale\r4\r2\r\r\r\r\rq")
    expect program.wait_for_exit(1s) == 0

    tape = "Its 4 ft north side (top on the map) is 8 ft from Top fence."
    expect screen(program).contains(tape) and run_command("yard.json --print").stdout.contains(tape)
  })
}

test "README.md's first plan runs as it's shown" {
  set_time_limit(120s)
  scenarios.run(main, autostart: false, () => {
    program = open()
    program.type_text("42\r\r\r40\r30\r6\r" + "\x1b[B".repeat(15))
    press(program, "b\rTomatoes\r8\r4\rMay-Sep\r8\r\r\r", "Tomatoes: too shady.")
    press(program, "s", "1  8.7 h sunny    2  8.7 h sunny    3  8.7 h sunny")
    press(
      program,
      "1q",
      """
        A yard of 40 ft by 30 ft at 42° N. The top of the map faces north.
        Measure to the near face of a fence.

        Tomatoes, 8 ft by 4 ft: sunny
          Its 4 ft west side (left on the map) is 15 ft from Left fence.
          Its 8 ft south side (bottom on the map) is 7 ft from Bottom fence.
          It needs 8.0 h a day, May-Sep. Its dimmest cell gets 8.7 h on Sep 30.
        """,
    )
    expect program.wait_for_exit(1s) == 0
  })
}

test "someone who leaves to look up her latitude is asked for it again" {
  scenarios.run(main, autostart: false, () => {
    program = open()
    program.type_text("\x03")
    expect program.wait_for_exit(1s) == 130
    press(open(), "", "Your yard")
  })
}

test "however the first run ends, the next one asks about the yard unless it was told" {
  (typed, is_told): (Str, Bool) =
    each(("", false), ("51\r", false), ("51\r\r\r\r\r\r", true), ("51\r\r\r\r\r\ru", false))
  scenarios.run(main, autostart: false, () => {
    first = open()
    first.type_text(typed)
    expect is_saved("latitude")
    _ = tasks.sleep(2 * save_interval)
    match each("kill", "hang up", "quit") {
      "kill" => first.signal(:kill)
      "hang up" => first.signal(:hup)
      else => first.type_text("\x1b\x1bq")
    }

    _ = first.wait_for_exit(1s)
    expect screen(open()).contains("Your yard") == not is_told
  })
}

test "both kinds of Backspace correct a fence's height" {
  backspace = each("\x7f", "\x08")
  scenarios.run(main, autostart: false, () => {
    open().type_text("\r\r\r\r\r5{backspace}6\r")
    expect is_saved(`"height": 600`)
  })
}

test "it says so if there's no terminal, or nothing to print" {
  scenarios.run(main, autostart: false, () => {
    no_terminal = run_command("yard.json")
    expect no_terminal.exit_code == 1 and no_terminal.stderr.contains("can't use the terminal")
    no_file = run_command("yard.json --print")
    expect no_file.exit_code == 1 and no_file.stderr.contains("no such file")
    expect read_file("yard.json") is none
  })
}

test "a wrong option or no file name exits with 2, and writes nothing" {
  scenarios.run(main, autostart: false, () => {
    wrong = run_command("yard.json --draw")
    expect wrong.exit_code == 2 and wrong.stderr == "sunfall: unknown option --draw (see --help)\n"
    expect run_command("").exit_code == 2
    expect read_file("yard.json") is none
  })
}

// Opening a plan.

test "a file that isn't a valid plan is left alone" {
  with_kale(() => {
    good = read_file("yard.json") else panic("it was just written")
    bad: Text = each(
      "shopping list",
      good.replace("4000", "9001"),
      good.replace("Kale", `\u001b[2J`),
      good.replace(`"left": 3`, `"left": 30`),
      good.replace(`"left": 3`, `"left": 3, "soil": "clay"`),
      "",
    )
    write_file("yard.json", bad)
    program = start_command("yard.json", has_terminal: true)
    expect program.wait_for_exit(1s) == 1
      and program.terminal_output().contains("can't read the plan")
    expect read_file("yard.json") == bad
  })
}

test "a bed is still built when its plan is opened again" {
  with_kale(() => {
    program = open()
    program.type_text("\te\x1b[Ayes\rq")
    expect program.wait_for_exit(1s) == 0
    press(open(), "\ts", "Kale is already built.")
    expect run_command("yard.json --print").stdout.contains("sunny, already built")
  })
}

const older_plan = """
  \{"site": \{"latitude": 4200, "north": 0}, "units": "feet", "width": 26, "depth": 24,
    "obstacles": [\{"name": "Wall", "kind": "fence", "height": 600,
      "area": \{"left": -1, "top": 24, "right": 26, "bottom": 24}}],
    "beds": [\{"name": "Beans", "area": \{"left": 9, "top": 10, "right": 16, "bottom": 13},
      "season": \{"first": "may", "last": "sep"}, "target": 60,
      "trellis": \{"side": "top", "height": 700, "leaves": \{"first": "may", "last": "sep"}}}]}
  """

test "a plan from before beds could be built has none that are, and the same sheet as it had" {
  scenarios.run(main, autostart: false, () => {
    write_file("yard.json", older_plan)
    expect run_command("yard.json --print").stdout.trim_end() == """
      A yard of 26 ft by 24 ft at 42° N. The top of the map faces north.
      Measure to the near face of a fence.

      Beans, 8 ft by 4 ft: sunny
        Its 4 ft west side (left on the map) is 9 ft from the yard's edge.
        Its 8 ft south side (bottom on the map) is 10 ft from Wall.
        A trellis 7 ft tall stands along its north side (top on the map).
        It needs 6.0 h a day, May-Sep. Its dimmest cell gets 9.0 h on Jun 21.
      """
  })
}

// Saving.

test "a change outlasts a kill a moment later" {
  with_kale(() => {
    program = open()
    press(program, "n", "North at 5°")
    expect is_saved(`"north": 5`)
    program.signal(:kill)
    press(open(), "", "North at 5°")
  })
}

// Time stands still here while the program computes, so the save's timer never gets a turn, just as
// when a key keeps the real one busy.
test "a change is saved before the search for places begins" {
  with_kale(() => {
    program = open()
    program.type_text("n\ts")
    _ = tasks.sleep(save_interval / 10)
    expect screen(program).contains("Press a place's number")
    program.signal(:kill)
    press(open(), "", "North at 5°")
  })
}

test "no key but an arrow is acted on while an earlier change is unsaved" {
  key = each("akhftbexrs1uynNvzm?p[],.<>+-\r\t ".char_list())
  with_kale(() => {
    open().type_text("\t\x1b[C{key}")
    _ = tasks.sleep(save_interval / 10)
    expect read_file("yard.json") is some(file) and file.contains(`"left": 4`)
  })
}

test "Ctrl-C saves the plan, but isn't a success" {
  with_kale(() => {
    program = open()
    program.type_text("n\x03")
    expect program.wait_for_exit(1s) == 130 and is_saved(`"north": 5`)
  })
}

test "a signal saves the plan, and the terminal is put back" {
  with_kale(() => {
    program = open()
    press(program, "n", "North at 5°")
    program.signal(each(:term, :hup))
    expect is_saved(`"north": 5`)
    expect becomes_true(1s, () => not screen(program).contains("Hours of sun"))
  })
}

test "the last change is saved if the terminal's input ends" {
  with_kale(() => {
    program = open()
    press(program, "n", "North at 5°")
    program.close_input()
    expect program.wait_for_exit(1s) == 130 and is_saved(`"north": 5`)
  })
}

test "a full disk is reported until there's room again" {
  with_kale(() => {
    program = open()
    set_disk_fault(:full)
    press(program, "n", "Not saved")
    set_disk_fault(:ok)
    expect is_saved(`"north": 5`)
    expect becomes_true(1s, () => not screen(program).contains("Not saved"))
  })
}

test "a second copy doesn't overwrite the first one's work, and prints its own" {
  with_kale(() => {
    (first, second) = (open(), open())
    first.type_text("n")
    expect is_saved(`"north": 5`)
    press(second, "N", "Not saved")
    second.type_text("q")
    expect second.wait_for_exit(1s) == 1
    expect second.terminal_output().contains(`"north": 355`) and is_saved(`"north": 5`)
  })
}

test "if the file is replaced after the last save, quitting says so and prints the drawing" {
  with_kale(() => {
    program = open()
    program.type_text("n")
    expect is_saved(`"north": 5`)
    write_file("yard.json", plan_file.encode(open_yard()))
    program.type_text("q")
    expect program.wait_for_exit(1s) == 1 and program.terminal_output().contains(`"north": 5`)
    expect read_file("yard.json") == plan_file.encode(open_yard())
  })
}

// Searching in the background.

test "keys that are typed straight after s act on the places, in the plan as it then stands" {
  (typed, left, top): (Str, Int, Int) =
    each(("\ts2", 2, 2), ("\ts\x1b[Cs1", 9, 2), ("\ts\x1bs1", 8, 2), ("\ta\x1bs3", 14, 2))

  obstacles = [samples.house(area(-10, 18, 44, 10), 12)]
  garden = Plan { ..open_yard(), obstacles, beds: [bed("Kale", area(8, 13, 6, 4))] }
  with_plan(garden, () => {
    program = open()
    program.type_text(typed + "q")
    expect program.wait_for_exit(1s) == 0
    expect read_file("yard.json")
      == plan_file.encode(Plan { ..garden, beds: [bed("Kale", area(left, top, 6, 4))] })
  })
}

test "a search that's stopped proposes nothing, and the next is of the plan as it is then" {
  with_plan(samples.kale_and_beans(), () => {
    program = open()
    program.type_text("a\x1bv")
    _ = tasks.sleep(1s)
    expect screen(program).contains("a arrange")
    press(program, "a\x1b\te\x1b[Ayes\ra", "Found nothing better")
  })
}

// Proposals.

test "a proposal isn't saved, however it's left" {
  with_plan(samples.kale_and_beans(), () => {
    program = open()
    press(program, "a", "Enter takes this proposal")
    _ = tasks.sleep(2 * save_interval)
    match each("drop", "quit", "interrupt", "hang up") {
      "drop" => press(program, "xrusm\x1b\x1bq", "Beans, 8 ft by 4 ft: too shady")
      "quit" => press(program, "xrusmq", "Beans, 8 ft by 4 ft: too shady")
      "interrupt" => program.type_text("\x03")
      else => program.signal(:hup)
    }

    expect program.wait_for_exit(1s) is not none
    expect read_file("yard.json") == plan_file.encode(samples.kale_and_beans())
  })
}

test "a proposal that's taken is saved, and then there's nothing better" {
  with_plan(samples.kale_and_beans(), () => {
    program = open()
    press(program, "a", "Enter takes this proposal")
    press(program, "\r", "9.0 h sunny")
    expect is_saved(`"side": "top"`)
    press(program, "a", "Found nothing better")
    press(program, "u", "0.2 h shady")
    expect is_saved(`"side": "bottom"`)
  })
}

fn hours_on_sheet(printed: Str) -> List<Text> {
  printed.split_text("Its dimmest cell gets ").list()[1..].map(rest => Text(rest.cut_text(" on").0))
}

test "quitting prints her own layout of four beds, unless she took the proposal and didn't undo it" {
  set_time_limit(120s)
  (typed, is_taken): (Str, Bool) = each(("xrusmq", false), ("\ruq", false), ("\rq", true))
  with_plan(samples.four_beds(), () => {
    program = open()
    press(program, "a", "Proposal:")
    shown = screen(program)
      .lines()
      .filter_map(
        line => line.cut_text("→").1?.strip_suffix(" sunny").map(hours => Text(hours.trim()))
      )
    expect shown.size == 4
    program.type_text(typed)
    expect program.wait_for_exit(1s) == 0

    printed = program.terminal_output()
    expect printed.contains("Tomatoes, 8 ft by 4 ft: too shady") == not is_taken
    expect (read_file("yard.json") == plan_file.encode(samples.four_beds())) == not is_taken

    hours = hours_on_sheet(printed)
    if is_taken {
      expect hours == shown
    } else {
      expect hours == ["5.7 h", "6.3 h", "0.0 h", "0.0 h"]
    }
  })
}

// Opens the plan, and has the beds arranged.
fn with_herbs_proposal(scene: fn(HostProcess)) {
  with_plan(samples.herbs_by_the_door(), () => {
    program = open()
    press(program, "a", "Enter takes this proposal")
    scene(program)
  })
}

test "the sheet has a kept bed where she had it, and the hours that the list showed" {
  set_time_limit(120s)
  (typed, hours): (Str, List<Text>) = each(
    ("\tk", ["5.3 h", "8.7 h", "8.7 h", "6.2 h"]),
    ("\tk\tk", ["5.4 h", "5.9 h", "8.7 h", "6.2 h"]),
  )

  with_herbs_proposal(program => {
    program.type_text(typed + "\rq")
    expect program.wait_for_exit(1s) == 0

    printed = run_command("yard.json --print").stdout
    herbs = printed.cut_text("Beans").0
    expect herbs.contains("is 1 ft from Left fence.") and herbs.contains("is 1 ft from Top fence.")
    expect hours_on_sheet(printed) == hours
  })
}

test "keeping isn't saved, and lasts for one proposal" {
  set_time_limit(120s)
  with_herbs_proposal(program => {
    press(program, "\t", "Herbs: sunny. Dimmest cell 8.7 h")
    proposed = screen(program)
    press(program, "k", "Herbs        kept")
    _ = tasks.sleep(2 * save_interval)
    if each(false, true) {
      press(program, "\x1b\x1b", "a arrange")
      press(program, "a", "Enter takes this proposal")
      press(program, "\t", proposed)
    }

    program.type_text("q")
    expect program.wait_for_exit(1s) == 0
    expect program.terminal_output().contains("Tomatoes, 8 ft by 4 ft: too shady")
    expect hours_on_sheet(program.terminal_output()) == ["5.4 h", "5.9 h", "0.0 h", "6.2 h"]
    expect read_file("yard.json") == plan_file.encode(samples.herbs_by_the_door())
  })
}
