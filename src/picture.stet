// Keeps what a canvas last showed. Painting the largest yard takes about a second, and Esc has to
// stop a search sooner than that.
import extra/tui { Frame }
import ./app { App }

data Painted { scene: App, frame: Frame }

pub type Picture { last: Frozen<Painted>? = none }

pub fn Picture.new() -> Picture { Picture {} }

// The state without the parts that look the same on the map, beside it and below it.
fn scene_of(state: App) -> App {
  App { ..state.as_shown(), past: [], notice: "", searching_for: none, has_quit: false }
}

// `draw` is given only the scene, so what's kept for the same scene is never out of date.
pub fn Picture.paint(edit self, edit frame: Frame, state: App, draw: fn(edit Frame, App)) {
  scene = scene_of(state)
  if @last is some(kept)
      and kept.scene == scene
      and (kept.frame.columns, kept.frame.rows) == (frame.columns, frame.rows) {
    frame = copy kept.frame
  } else {
    draw(edit frame, scene)
    @last = Frozen.of(Painted { scene, frame })
  }
}
