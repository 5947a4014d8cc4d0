// Answers "can all this fit on any one map?", with a conflict, a map that fits, or the closest
// found.
part of app

pub fn App.start_fitting(edit self) {
  if @survey.broken_count() == 0 { return @notice.add("This map already fits every claim.") }
  if find_conflict(@county) is some(conflict) {
    @mode = :conflict(conflict)
  } else {
    @start_search()
  }
}

pub fn App.start_search(edit self) { @mode = :searching(Search(@county)) }

// Runs few enough rounds that the keys still answer, whatever the county's size.
pub fn App.continue_search(edit self) {
  :searching(search) = edit @mode else return

  // A journey is as much work as a statement for each of its stages.
  size = @county.claims.sum(said => said.places().size - 1) + @county.roads.size
  for _ in 0..2000.ceil_div(size + 20) { search.run_round() }
  if search.is_finished() { @stop_search() }
}

pub fn App.stop_search(edit self) {
  :searching(search) = @mode else return
  @mode = :proposing(search.proposal())

  points = @preview().places.values().map(place => place.at)
  if points.any(point => not @viewport.shows(point)) {
    @viewport.show_all(points)
    @cursor = @viewport.center
  }
}

pub fn App.accept(edit self, proposal: County) {
  if proposal != @county {
    _ = @attempt("That's your map now. Press u to undo it.", (edit county) => county = proposal)
  }

  @mode = :browsing
}
