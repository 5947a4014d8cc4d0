// Draws the map on a frame of the terminal's cells.
import unicode
import extra/tui { Frame, Style }
import ./app { App }
import ./geometry { ExactPoint, Leg, Point, legs }
import ./places { Place }
import ./series { BookNumber }
import ./tracks { Track, track_of, waters }
import ./trials { Fit }
import ./viewport { Viewport }

data Cell { text: Text = " ", style: Style = Style {}, is_taken: Bool = false, dots: u8 = 0 }

const road_style = Style { color: :yellow }
const cut_style = Style { color: :red, dim: true }
const route_style = Style { color: :cyan, bold: true }
const shade_color: tui.Color = :numbered(65)
const river_style = Style { color: :blue, bold: true }

// The bit of each braille dot, by its row and its column in a cell.
const dot_bits: [[u8; 2]; 4] = [[0x01, 0x08], [0x02, 0x10], [0x04, 0x20], [0x40, 0x80]]

// The map as it's being drawn. Each layer may keep part of what an earlier one put in a cell.
type Sheet { viewport: Viewport, columns: Size, rows: Size, cells: List<Cell> }

pub fn draw(edit frame: Frame, app: App) {
  var sheet = Sheet {
    viewport: app.viewport,
    columns: frame.columns,
    rows: frame.rows,
    cells: List.filled(frame.columns * frame.rows, Cell {}),
  }

  county = app.survey.county
  water = waters(county)
  var fords = List<ExactPoint>()
  for road in county.roads {
    fords.extend(sheet.draw_track(track_of(county, road), water, app.book, road_style))
  }

  if app.selected_finding() is some(finding) {
    for index in finding.roads() {
      sheet.draw_line(county.line_of(county.roads[index]), route_style)
    }
  }

  if app.selected_finding()?.evidence is some(:timed(timetable)) {
    for stage in timetable.stages().filter(stage => stage.is_across_country) {
      track = Track.straight(county.place(stage.from), county.place(stage.to))
      fords.extend(sheet.draw_track(track, water, app.book, route_style))
    }
  }

  for river in county.rivers { sheet.draw_river(river.line) }
  if app.mode is :drawing_road(_, _) {
    sheet.draw_line(app.unfinished_line(), Style { bold: true })
  }

  if app.mode is :drawing_river(_) { sheet.draw_river(app.unfinished_line()) }

  for at in fords {
    sheet.mark(at.rounded, "✕", Style { color: :red, bold: true })
  }

  for _, place in county.places {
    sheet.mark(place.at, symbol(place, app.book), place_style(place))
  }

  for _, place in county.places { sheet.label(place) }
  if app.shading is some(shading) {
    for (spot, fit) in shading.spots {
      // The list of claims speaks for the cursor, which needn't be in the middle of its square.
      if app.viewport.square_of(spot) != app.viewport.square_of(app.cursor) {
        sheet.shade(spot, fit)
      }
    }
  }

  sheet.highlight(app.cursor)
  if app.selected_finding() is some(finding) {
    for id in finding.said.places() { sheet.highlight(county.place(id).at) }
  }

  sheet.copy_to(edit frame)
}

fn symbol(place: Place, book: BookNumber) -> Str {
  if place.details.kind is not :crossing { return place.details.kind.symbol }
  match place.crossing_in(book) {
    some(:bridge) => "Π"
    some(:ferry) => "↔"
    none => place.details.kind.symbol
  }
}

fn place_style(place: Place) -> Style {
  Style { bold: true, color: if place.is_locked { :magenta } else { :usual } }
}

// Returns none for a cell that's off the screen.
fn Sheet.index(self, column: Int, row: Int) -> Size? {
  if 0 <= column < @columns and 0 <= row < @rows { row * @columns + column } else { none }
}

fn Sheet.write(edit self, column: Int, row: Int, text: Str, style: Style) {
  edit cell = @cells[@index(column, row) else return]
  cell = Cell { text, style: Style { ..style, background: cell.style.background }, is_taken: true }
}

// Returns the points where a river cuts it, whose ✕ marks have to be drawn after the rivers.
fn Sheet.draw_track(
  edit self,
  track: Track,
  water: [Leg],
  book: BookNumber,
  open_style: Style,
) -> List<ExactPoint> {
  @draw_line(track.line, if track.is_open(water, book) { open_style } else { cut_style })
  track.fords(water, book)
}

fn Sheet.draw_line(edit self, line: [Point], style: Style) {
  for (x, y) in legs(line).flat_map(leg => @dots_along(leg)) {
    edit cell = @cells[@index(x.floor_div(2), y.floor_div(4)) else continue]
    cell.dots |= dot_bits[y.floor_mod(4)][x.floor_mod(2)]
    cell.text = "{Char.of(0x2800 + u32(cell.dots)) else panic("braille has 256 patterns")}"
    cell.style = Style { ..style, background: cell.style.background }
  }
}

fn Sheet.draw_river(edit self, line: [Point]) {
  for (x, y) in legs(line).flat_map(leg => @dots_along(leg)) {
    edit cell = @cells[@index(x.floor_div(2), y.floor_div(4)) else continue]
    cell.text = "≈"
    cell.style = Style { ..river_style, background: cell.style.background }
  }
}

// Steps along the leg's longer side, and only as far as the screen reaches.
fn Sheet.dots_along(self, leg: Leg) -> List<(Int, Int)> {
  (x1, y1) = @viewport.dot_of(leg.from)
  (x2, y2) = @viewport.dot_of(leg.to)
  if (x2 - x1).abs() >= (y2 - y1).abs() { return steps((x1, y1), (x2, y2), 2 * @columns) }
  steps((y1, x1), (y2, x2), 4 * @rows).map(((y, x)) => (x, y))
}

// Returns the points between two ends whose first number is at least 0 and less than `limit`.
fn steps(a: (Int, Int), b: (Int, Int), limit: Int) -> List<(Int, Int)> {
  (start, end) = if a <= b { (a, b) } else { (b, a) }
  run = max(end.0 - start.0, 1)
  var points = List<(Int, Int)>()
  for along in max(start.0, 0)..=min(end.0, limit - 1) {
    rise = (2 * (along - start.0) * (end.1 - start.1) + run).floor_div(2 * run)
    points.push((along, start.1 + rise))
  }

  points
}

fn Sheet.mark(edit self, point: Point, symbol: Str, style: Style) {
  (column, row) = @viewport.cell_of(point)
  @write(column, row, symbol, style)
}

// Puts the name beside the place, on the side where it hides least. If no side has room, it's left
// out.
fn Sheet.label(edit self, place: Place) {
  (column, row) = @viewport.cell_of(place.at)
  if @index(column, row) is none { return }

  width = tui.display_width(place.name())
  centered = column - width / 2
  sides = [(column + 2, row), (column - width - 1, row), (centered, row - 1), (centered, row + 1)]
  free = sides.filter(((start, at)) => @has_room(start, at, width))
  (left, line) = free.min_by(((start, at)) => @ink(start, at, width)) else return

  var next = left
  for letter in unicode.graphemes(place.name()) {
    // A wide letter is drawn from its first cell, and covers the second.
    letter_width = tui.display_width(letter)
    for offset in 0..letter_width {
      @write(next + offset, line, if offset == 0 { letter } else { "" }, Style {})
    }

    next += letter_width
  }
}

fn Sheet.has_room(self, left: Int, row: Int, width: Size) -> Bool {
  for column in left..left + width {
    if @cells[@index(column, row) else return false].is_taken { return false }
  }

  true
}

// Counts the cells that have a road or a river in them.
fn Sheet.ink(self, left: Int, row: Int, width: Size) -> Int {
  start = row * @columns + left
  @cells[start..start + width].count(cell => cell.text != " ")
}

// Empty cells get a pattern too, for terminals that have no colors.
fn Sheet.shade(edit self, spot: Point, fit: Fit) {
  if fit is :breaks { return }

  (left, row) = @viewport.cell_of(spot)
  for column in left..left + 2 {
    edit cell = @cells[@index(column, row) else continue]
    if cell.text == " " and not cell.is_taken {
      cell = Cell { text: if fit is :fits { "░" } else { "·" }, style: Style { color: :green } }
    }

    if fit is :fits { cell.style.background = shade_color }
  }
}

fn Sheet.highlight(edit self, point: Point) {
  (left, row) = @viewport.cell_of(point)
  for column in left..left + 2 {
    if @index(column, row) is some(at) { @cells[at].style.reverse = true }
  }
}

fn Sheet.copy_to(self, edit frame: Frame) {
  for at, cell in @cells {
    frame.put(at % @columns, at / @columns, cell.text, cell.style)
  }
}
