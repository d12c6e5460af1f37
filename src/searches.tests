// Stands in for background.stet in the other tests.
import ./app { App }
import ./suggest

// Ends the search for a bed's places, if there is one.
pub fn find_places(edit state: App) {
  if state.suggesting_for is some(which) {
    state.finish_suggesting(suggest.suggest(state.garden, which))
  }
}
