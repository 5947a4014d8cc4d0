// What the screen shows, and what each key does.
import extra/term_ui as ui
import extra/tui { Key, Style }
import ./app { App }
import ./claims_view
import ./county { Bends, County }
import ./forms
import ./geometry { Point }
import ./help
import ./map_view
import ./places { PlaceId }
import ./question
import ./series { books_text }

// How many squares an arrow moves while Shift is held.
const long_step = 5

// The pause between bursts of searching.
pub const search_pause = 5ms

const arrows: [(Key, Int, Int)] = [(:up, 0, 1), (:down, 0, -1), (:left, -1, 0), (:right, 1, 0)]

// This runs again after every key, so it changes the county only inside a handler.
pub fn show(edit app: App) {
  // A notice lasts until the next key.
  ui.intercept_keys(_ => {
    app.dismiss_notices()
    false
  })

  app.refresh()
  title_bar(app)
  ui.row(() => {
    ui.with_size((columns, rows) => {
      app.lay_out(columns, rows)
      ui.canvas((edit frame) => map_view.draw(edit frame, app))
    })

    claims_view.show(edit app)
  })

  status_line(app)
  match app.mode {
    :browsing => browsing_keys(edit app)
    :reading_help => if help.show() { app.cancel() }
    :reviewing => reviewing_keys(edit app)
    :carrying(id) => carrying_keys(edit app, id)
    :drawing_road(from, bends) => road_keys(edit app, from, bends)
    :drawing_river(line) => river_keys(edit app, line)
    :conflict(_) => conflict_keys(edit app)
    :searching(_) => searching_keys(edit app)
    :proposing(proposal) => proposal_keys(edit app, proposal)
    :asking(step, loss) => question.show(edit app, step, loss)
  }

  if app.mode is not :reviewing { cursor_keys(edit app) }

  // This is always one row, so that the map doesn't change its size.
  ui.column(height: :fixed(1), () => ui.key_help())
  forms.show(edit app)
}

fn title_bar(app: App) {
  ui.row(padding: (1, 0), style: Style { reverse: true }, () => {
    ui.label(book_heading(app), style: Style { bold: true }, width: :fill)
    ui.label("north ↑ · one step is {app.viewport.scale_text()}")
  })
}

fn book_heading(app: App) -> Text {
  book = app.county.book(app.book)
  var heading = "Book {app.book} of {app.county.books.size}"
  if not book.title.is_blank() { heading.add(": {book.title}") }
  if book.is_published { heading.add(" (published)") }
  heading
}

fn status_line(app: App) {
  for notice in app.kept_files.unseen_notices() {
    ui.label(notice, style: Style { color: :yellow, bold: true })
  }

  if app.save_error is some(reason) {
    ui.label("Not saved: {reason}", style: Style { color: :red, bold: true })
  }

  if app.form is none and not app.notice.is_empty() {
    return ui.label(app.notice, style: Style { color: :yellow })
  }

  ui.label(match app.mode {
    :browsing | :reading_help | :asking(_, _) => describe_here(app)
    :reviewing => {
      hint = if app.is_reviewing_journey() {
        " · Page Up and Page Down scroll its timetable"
      } else {
        ""
      }

      "Claim {app.selected + 1} of {app.survey.findings.size}{hint}"
    }
    :carrying(id) => "{app.county.place(id).name()}: {shading_key(app, id)}"
    :drawing_road(from, _) => "Road from {app.county.place(from).name()}: go to a place to end it"
    :drawing_river(_) => "River: follow its course"
    :conflict(_) => "Page Up and Page Down scroll the list"
    :searching(_) => "Looking for a map that fits…"
    :proposing(_) => "Nothing has changed yet. Page Up and Page Down scroll the list"
  })
}

fn shading_key(app: App, id: PlaceId) -> Text {
  if not app.county.claims.any(said => said.names(id)) { return "no claims, so it can go anywhere" }

  shading = app.shading else return ""
  fits = if shading.has(:fits) {
    "░░ fits its claims"
  } else {
    "no square in view fits (try + or -)"
  }

  if shading.has(:needs_road) { "{fits}   ·· would fit with a straight, open road" } else { fits }
}

fn describe_here(app: App) -> Text {
  feature = app.feature_here() else return ""
  :place(id) = feature else return app.feature_name(feature)
  place = app.county.place(id)
  details = place.details
  var facts: List<Text> = ["{details.name}, {details.kind.name}"]
  if not details.bridge.is_empty() { facts.push("bridge in books: {books_text(details.bridge)}") }
  if not details.ferry.is_empty() {
    facts.push("ferry in books: {books_text(details.ferry)}")
    if details.ferry_hours is some(hours) { facts.push(hours.text()) }
  }

  if app.county.fixed_by(id) is some(book) {
    facts.push(
      if place.is_locked { "fixed by book {book}" } else { "in book {book}, but unlocked" }
    )
  } else if place.is_locked {
    facts.push("locked")
  }

  facts.join(" · ")
}

fn is_typed(letter: Char, help: Str = "") -> Bool { ui.is_pressed(:char(letter), help: help) }

fn cursor_keys(edit app: App) {
  for (key, east, north) in arrows {
    if ui.is_pressed(key) { app.move_cursor(east, north) }
    if ui.is_pressed(key, mods: :shift) { app.move_cursor(east * long_step, north * long_step) }
  }

  if is_typed(']') { app.turn_book(1) }
  if is_typed('[') { app.turn_book(-1) }
  if is_typed('n') { app.jump_to_place(1) }
  if is_typed('N') { app.jump_to_place(-1) }
  if is_typed('+') or is_typed('=') { app.viewport.zoom_in(app.cursor) }
  if is_typed('z') { app.show_all() }
  if is_typed('-') { app.viewport.zoom_out(app.cursor) }
}

fn browsing_keys(edit app: App) {
  if is_typed('?', "keys") { app.open_help() }
  if is_typed('q', "quit") { ui.quit() }
  if is_typed('p', "add") { app.open_new_place() }
  if is_typed(' ', "move") or ui.is_pressed(:enter) { app.pick_up() }
  if is_typed('r', "road") { app.start_road() }
  if is_typed('w') { app.start_river() }
  if is_typed('b') { app.open_crossing() }
  if is_typed('c', "claim") { app.open_new_claim() }
  if ui.is_pressed(:tab, help: "list") { app.start_reviewing() }
  if is_typed('f', "fit") { app.start_fitting() }
  if is_typed('o', "export") { app.wants_export = true }
  if is_typed('s') { app.edit_speeds() }
  if is_typed('A') { app.open_new_book() }
  if is_typed('B') { app.edit_book() }
  if is_typed('j') { app.join_road() }
  if is_typed('e') { app.edit_here() }
  if is_typed('l') { app.toggle_lock() }
  if is_typed('x') { app.remove_here() }
  if is_typed('u') { app.request(:undo) }
  if is_typed('U') { app.request(:redo) }
}

fn reviewing_keys(edit app: App) {
  if is_typed('q', "quit") { ui.quit() }
  if ui.is_pressed(:tab, help: "back to the map") or ui.is_pressed(:escape) { app.cancel() }
  if is_typed('e', "edit") or ui.is_pressed(:enter) { app.edit_selected() }
  if is_typed('x', "remove") { app.remove_selected() }
  if is_typed('c', "new claim") { app.open_new_claim() }
  if is_typed('u') {
    app.cancel()
    app.request(:undo)
  }
}

fn carrying_keys(edit app: App, id: PlaceId) {
  if is_typed(' ', "put down") or ui.is_pressed(:enter) { app.put_down(id) }
  if ui.is_pressed(:escape, help: "put back") { app.cancel() }
}

fn road_keys(edit app: App, from: PlaceId, bends: Bends) {
  help = if app.place_here() is none { "bend here" } else { "end here" }
  if is_typed(' ', help) or ui.is_pressed(:enter) { app.continue_road(from, bends) }
  drawing_keys(edit app)
}

fn river_keys(edit app: App, line: [Point]) {
  if is_typed(' ', "bend here") { app.add_bend() }
  if ui.is_pressed(:enter, help: "end here") { app.end_river(line) }
  drawing_keys(edit app)
}

fn drawing_keys(edit app: App) {
  if ui.is_pressed(:backspace, help: "take back a bend") { app.remove_bend() }
  if ui.is_pressed(:escape, help: "cancel") { app.cancel() }
}

fn conflict_keys(edit app: App) {
  if ui.is_pressed(:escape, help: "back to the map") { app.cancel() }
  if is_typed('f', "find the closest map anyway") { app.start_search() }
}

fn searching_keys(edit app: App) {
  if ui.is_pressed(:escape, help: "stop, and see the best so far") { return app.stop_search() }
  if ui.every("search", search_pause) { app.continue_search() }
}

fn proposal_keys(edit app: App, proposal: County) {
  if ui.is_pressed(:enter, help: "take this map") { app.accept(proposal) }
  if ui.is_pressed(:escape, help: "keep mine") { app.cancel() }
}
