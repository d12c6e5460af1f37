// What the program says of a plan, in forms that the other tests can compare.
import ./plan { Plan }
import ./sheet
import ./verdict { judge }

// The sun that each bed's dimmest cell gets.
pub fn steps_of(garden: Plan) -> List<Int> {
  List.filled_by(garden.beds.size, i => judge(garden, i).dimmest.steps)
}

pub fn sheet_of(garden: Plan) -> Text { sheet.lines(garden).join("\n") }
