// A form that's being filled in. It changes a draft of the plan, one field at a time, so a field
// that isn't typed in keeps its exact value.
import ./fields { Field, Subject }
import ./plan { Plan }

pub data Form {
  subject: Subject,
  draft: Plan,
  row: Size = 0,
  // Replaces the row's value when the row is left, unless it's empty.
  typed: Text = "",
  problem: Text = "",
}

pub fn Form.fields(self) -> List<Field> { @subject.fields(@draft) }

pub fn Form.type_char(edit self, char: Char) {
  if not char.is_unsafe_to_print() { @typed.push_char(char) }
}

pub fn Form.erase(edit self) { _ = @typed.pop() }

// Returns false, and says why, if what was typed is refused.
fn Form.accept(edit self) -> Bool {
  @problem.clear()
  if @typed.is_empty() { return true }
  @fields()[@row].set(edit @draft, replace(edit @typed, "")) catch refusal {
    @problem = refusal.message
    return false
  }

  true
}

pub fn Form.move(edit self, rows: Int) {
  if @accept() { @row = (@row + rows).floor_mod(@fields().size) }
}

// Goes on to the next row, or returns true if that was the last.
pub fn Form.enter(edit self) -> Bool {
  if not @accept() { return false }
  if @row + 1 == @fields().size { return true }
  @row += 1
  false
}
