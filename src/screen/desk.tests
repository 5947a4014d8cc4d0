// What the tests in this folder share. They press keys at a Desk, which runs the view with no
// terminal.
import extra/term_ui as ui
import extra/tui { Style }
import /src/app { App }
import /src/county { County }
import /src/geometry { Point }
import /src/samples { sample_county }
import /src/view

pub const up = "\x1b[A"
pub const down = "\x1b[B"
pub const right = "\x1b[C"
pub const left = "\x1b[D"
pub const far_right = "\x1b[1;2C"
pub const escape = "\x1b"
pub const page_up = "\x1b[5~"
pub const page_down = "\x1b[6~"

pub data Desk { app: App, session: ui.Session }

pub fn Desk.new(take county: County = County.new(), size: (Int, Int) = (80, 24)) -> Desk {
  var desk = Desk { app: App.new(county), session: ui.Session.new(size) }
  _ = desk.frame()
  desk
}

pub fn Desk.frame(edit self) -> tui.Frame {
  @session.render((edit provider) => with ui.View = edit provider { view.show(edit @app) })
}

pub fn Desk.press(edit self, keys: Str) {
  @session.send_keys(keys, uses_alt: false)
  _ = @frame()
}

// Enters a statement or a journey. The sample has a chapter 30 in no book.
pub fn Desk.enter_claim(edit self, book: Int, sentence: Str, chapter: Int = 30) {
  @press("c\x15{sentence}\t\x15{chapter}\t\x15{book}\r")
}

// Replaces some words in the claim that's selected, and goes back to the map.
pub fn Desk.reword(edit self, words: Str, replacement: Str) {
  @press("\te")
  some(:claim(form)) = @app.form else panic("the claim's form is open")
  @press("\x15{form.sentence.replace(words, replacement)}\r\t")
}

// Opens Wend Ferry's form, and types over its hours.
pub fn Desk.set_hours(edit self, hours: Str) {
  @app.cursor = @position("Wend Ferry")
  @press("e\t\t\t\t\x15{hours}\r")
}

pub fn Desk.wait_for_search(edit self) {
  while @app.mode is :searching(_) {
    @session.advance(view.search_pause)
    _ = @frame()
  }
}

pub fn Desk.position(self, name: Str) -> Point {
  @app.county.place(@app.county.place_named(name) else panic("there's no {name}")).at
}

pub fn Desk.is_locked(self, name: Str) -> Bool {
  @app.county.place(samples.id_of(@app.county, name)).is_locked
}

pub fn Desk.shows(edit self, text: Str) -> Bool { @frame().text().contains(text) }

// The words in the panel beside the map, as one line.
pub fn Desk.panel_text(edit self) -> Text {
  rows = @frame().text().lines().filter_map(line => line.split_text("│").list().reversed().get(1))
  rows.join(" ").words().list().join(" ")
}

// The rows of the list that are highlighted, without their scrollbars.
fn Desk.selected_rows(edit self) -> List<Text> {
  @frame().runs().filter_map(row => {
    first = try row.find_where(run => run.text.contains("│"))
    text = row[first..].filter(run => run.style.reverse).map(run => run.text).join("")
    if text.is_empty() { none } else { Text(text.replace("┃", "").trim()) }
  })
}

// The selected journey's entry in the list as one line, which is read a page at a time.
pub fn Desk.selected_text(edit self) -> Text {
  @press("\t")
  var rows = @selected_rows()
  loop {
    before = @selected_rows()
    @press(page_down)
    page = @selected_rows()
    if page == before { break }

    // A page has to begin with the end of the one before, so that no row is skipped.
    var overlap = 1
    while before.last_items(overlap) != page[..overlap] { overlap += 1 }
    rows.extend(page[overlap..])
  }

  @press("\t")
  rows.join(" ")
}

// Enters a journey, and returns its verdict and then each line of its timetable.
pub fn Desk.timetable(edit self, book: Int, sentence: Str) -> List<Text> {
  @enter_claim(book, sentence)
  (_, some(rest)) = @selected_text().cut_text(" It") else panic("it has a verdict")
  "It{rest}".split_text(" • ").map(line => Text(line))
}

// The style of each cell of the map, by its column and row.
pub fn Desk.map_styles(edit self) -> Map<(Int, Int), Style> {
  var styles = Map<(Int, Int), Style>()
  for row, runs in @frame().runs()[1..1 + @app.viewport.rows] {
    cells = runs.flat_map(run => List.filled(tui.display_width(run.text), run.style))
    for column in 0..@app.viewport.columns {
      styles[(column, row)] = cells.get(column) else Style {}
    }
  }

  styles
}

pub fn Desk.has_color_at(edit self, spot: Point, color: tui.Color) -> Bool {
  styles = @map_styles()
  (column, row) = @app.viewport.cell_of(spot)
  [column, column + 1].any(at => styles[(at, row)].color == color)
}

// Ashby is in the middle of the map, and Bray is ten miles to its east. The cursor is on Ashby.
pub fn two_villages() -> Desk {
  var desk = Desk()
  desk.press("pAshby\r{far_right}{far_right}pBray\rn")
  desk
}

pub fn sample_desk() -> Desk { Desk(sample_county()) }

// The sentence has just been entered for book 4.
pub fn sample_told(sentence: Str) -> Desk {
  var desk = sample_desk()
  desk.enter_claim(4, sentence)
  desk
}

pub fn sample_with_hours() -> Desk {
  var desk = sample_desk()
  desk.set_hours("6 am-8 pm")
  desk
}

// The Folly is two miles due north of Ravenscourt, and has no road.
pub fn sample_with_folly() -> Desk {
  var desk = sample_desk()
  desk.app.cursor = samples.miles(7, 3)
  desk.press("pThe Folly\r")
  desk
}

pub fn from_ashby(stage: Str) -> Text { "Leave Ashby at noon, {stage}, arrive by 6 pm" }

pub const dukes_ride = "Leave Little Hexley at 4:30 am, gallop to Ravenscourt, arrive by 6 am"

pub const by_the_ferry =
  "Leave Ashby at noon, ride to Wend Ferry, ride to Ravenscourt, arrive by 2 pm"

pub const there_and_back = "Leave Little Hexley at 4:45 am, gallop to Ashby, wait 30 minutes, ride to Little Hexley, arrive by 6 am"

pub const to_the_folly =
  "Leave Ravenscourt at noon, walk across country to the Folly, arrive by 1 pm"

pub const too_short = "too short for this map, where places are at least a quarter mile apart."
