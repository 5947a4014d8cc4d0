// Draws the map on a frame of the terminal's cells.
import unicode
import extra/tui { Frame, Style }
import ./app { App }
import ./geometry { Point }
import ./places { Place }
import ./viewport { Viewport }

data Cell { text: Text = " ", style: Style = Style {}, is_taken: Bool = false }

// The map as it's being drawn. Each layer may keep part of what an earlier one put in a cell.
type Sheet { viewport: Viewport, columns: Size, rows: Size, cells: List<Cell> }

pub fn draw(edit frame: Frame, app: App) {
  var sheet = Sheet {
    viewport: app.viewport,
    columns: frame.columns,
    rows: frame.rows,
    cells: List.filled(frame.columns * frame.rows, Cell {}),
  }

  county = app.preview()
  for _, place in county.places { sheet.mark(place.at, place.kind.symbol, place_style(place)) }
  for _, place in county.places { sheet.label(place) }
  sheet.highlight(app.cursor)
  sheet.copy_to(edit frame)
}

fn place_style(place: Place) -> Style {
  Style { bold: true, color: if place.is_locked { :magenta } else { :usual } }
}

fn Sheet.cell_of(self, point: Point) -> (Int, Int) { @viewport.cell_of(point, @columns, @rows) }

// Returns none for a cell that's off the screen.
fn Sheet.index(self, column: Int, row: Int) -> Size? {
  if 0 <= column < @columns and 0 <= row < @rows { row * @columns + column } else { none }
}

fn Sheet.write(edit self, column: Int, row: Int, text: Str, style: Style) {
  edit cell = @cells[@index(column, row) else return]
  cell = Cell { text, style: Style { ..style, background: cell.style.background }, is_taken: true }
}

fn Sheet.mark(edit self, point: Point, symbol: Str, style: Style) {
  (column, row) = @cell_of(point)
  @write(column, row, symbol, style)
}

// Puts the name beside the place, on the first side that has room. If none has, it's left out.
fn Sheet.label(edit self, place: Place) {
  (column, row) = @cell_of(place.at)
  if @index(column, row) is none { return }

  width = tui.display_width(place.name)
  centered = column - width / 2
  sides = [(column + 2, row), (column - width - 1, row), (centered, row - 1), (centered, row + 1)]
  (left, line) = sides.first_where(((start, at)) => @has_room(start, at, width)) else return

  var next = left
  for letter in unicode.graphemes(place.name) {
    // A wide letter is drawn from its first cell, and covers the second.
    letter_width = tui.display_width(letter)
    for offset in 0..letter_width {
      @write(next + offset, line, if offset == 0 { letter } else { "" }, Style {})
    }

    next += letter_width
  }
}

fn Sheet.has_room(self, left: Int, row: Int, width: Size) -> Bool {
  for column in left..left + width {
    if @cells[@index(column, row) else return false].is_taken { return false }
  }

  true
}

fn Sheet.highlight(edit self, point: Point) {
  (left, row) = @cell_of(point)
  for column in left..left + 2 {
    if @index(column, row) is some(at) { @cells[at].style.reverse = true }
  }
}

fn Sheet.copy_to(self, edit frame: Frame) {
  for at, cell in @cells {
    frame.put(at % @columns, at / @columns, cell.text, cell.style)
  }
}
