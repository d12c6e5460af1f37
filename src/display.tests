// Runs the view for the other tests, with no terminal. Keys are typed as a terminal sends them.
import extra/term_ui as ui
import extra/tui { Frame }
import ./app { App }
import ./input
import ./plan { Plan }
import ./searches
import ./view

pub const up = "\x1b[A"
pub const down = "\x1b[B"
pub const right = "\x1b[C"
pub const left = "\x1b[D"
pub const far_right = "\x1b[1;2C"

pub type Display {
  pub readonly state: App,
  pub readonly frame: Frame,
  // Whether a search ends at once. If not, it's left running.
  pub ends_searches: Bool,
  session: ui.Session,
}

// The display after these keys.
pub fn Display.new(
  take state: App,
  typed: Str,
  size: (Int, Int) = (80, 24),
  ends_searches: Bool = true,
) -> Display {
  var opened = Display {
    state,
    frame: Frame.new(size),
    ends_searches,
    session: ui.Session.new(size),
  }

  opened.press(typed)
  opened
}

fn Display.render(edit self) {
  var pictures = view.Pictures {}
  @frame = @session.render((edit provider) => with ui.View = edit provider {
    if @ends_searches { searches.finish(edit @state) }
    input.handle(edit @state, (edit _app) => {})
    view.show(@state, edit pictures)
  })
}

pub fn Display.press(edit self, typed: Str) {
  @session.send_keys(typed, uses_alt: false)
  @render()
}

pub fn Display.wait(edit self, time: Duration) {
  @session.advance(time)
  @render()
}

pub fn Display.text(self) -> Text { @frame.text() }

pub fn screen_after(garden: Plan, typed: Str, ends_searches: Bool = true) -> Text {
  Display(App.new(garden), typed, ends_searches: ends_searches).text()
}
