// The row under the map, which describes what is under the cursor.
import extra/tui { Frame, Run, Style }
import ./app { App }
import ./bed_list { status_style }
import ./palette
import ./plan { Obstacle, Plan }
import ./sun
import ./verdict { judge }

fn obstacle_runs(garden: Plan, obstacle: Obstacle) -> List<Run> {
  var text = "{obstacle.name}, {garden.size_title(obstacle.area)}, {garden.units.height(obstacle.height)} tall"
  if obstacle.kind is :tree(crown) { text.add(", in leaf {crown.leaves.title()}") }
  [Run { text }]
}

fn bed_runs(garden: Plan, which: Size) -> List<Run> {
  bed = garden.beds[which]
  judged = judge(garden, which)
  worst = "{sun.hours(judged.dimmest.steps)} on {judged.dimmest.day.title()}"
  [
    Run { text: "{bed.name}: " },
    Run { text: judged.status.title(), style: status_style(judged.status) },
    Run { text: ". Dimmest cell {worst}, needs {sun.hours(bed.target)} {bed.season.title()}." },
  ]
}

// The distances are to the near side of the cursor's cell.
fn position(state: App) -> Text {
  (x, y) = (state.cursor.x, state.cursor.y)
  if not state.garden.yard().has(state.cursor) { return "Outside the yard" }
  "{state.garden.units.length(x)} from the left edge, {state.garden.units.length(y)} from the top"
}

fn suggestion_runs(state: App) -> List<Run> {
  var runs = List<Run>()
  for index, suggestion in state.suggestions() {
    judged = suggestion.verdict
    runs.push(Run { text: " {index + 1} ", style: palette.suggestion.solid() })
    runs.push(Run {
      text: " {sun.hours(judged.dimmest.steps)} {judged.status.title()}   ",
      style: status_style(judged.status),
    })
  }

  runs
}

fn description(state: App) -> List<Run> {
  if not state.suggestions().is_empty() { return suggestion_runs(state) }
  if state.mode is :drawing(chosen, _) and state.sketch() is some(area) {
    return [Run { text: "New {chosen.name}, {state.garden.size_title(area)}" }]
  }

  match state.picked() {
    some(:obstacle(i)) => obstacle_runs(state.garden, state.garden.obstacles[i])
    some(:bed(i)) => bed_runs(state.garden, i)
    none => [Run { text: position(state) }]
  }
}

pub fn draw(edit frame: Frame, state: App) { frame.put_row(0, 0, description(state)) }
