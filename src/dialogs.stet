// The boxes that open over the map.
import extra/term_ui as ui
import extra/tui { Run, Style }
import ./app { Page }
import ./form { Form }
import ./keys

const faint = Style { dim: true }

pub fn form(open: Form) {
  ui.dialog("form", open.subject.title(open.draft), width: :fixed(60), () => {
    fields = open.fields()
    for row, field in fields {
      is_current = row == open.row
      value = if is_current and not open.typed.is_empty() {
        "{open.typed}_"
      } else {
        field.value(open.draft)
      }

      ui.styled_text([
        Run { text: "{if is_current { ">" } else { " " }} {field.label().pad_end(18)}" },
        Run { text: value, style: Style { reverse: is_current } },
      ])
    }

    ui.separator()
    if open.problem.is_empty() {
      ui.label(fields[open.row].hint(), style: faint)
    } else {
      ui.label(open.problem, style: Style { color: :red, bold: true })
    }
  })
}

pub fn page(open: Page) {
  (title, text): (Str, Text) = match open {
    :help => ("Where the Sun Falls", keys.help)
    :measurements(lines) => ("Measurements", lines.join("\n"))
  }

  ui.dialog("page", title, width: :percent(96), height: :percent(85), () => {
    ui.scroll("text", () => ui.text(text))
  })
}
