// Stands in for background.stet in the other tests.
import ./app { App }
import ./search

// Ends the search that's running, if there is one.
pub fn finish(edit state: App) {
  if state.searching_for is some(goal) { state.finish_search(search.run(state.garden, goal)) }
}
