// The part of the map that's on the screen. It's divided into squares, each of which is two columns
// wide and one row tall, so that a mile looks the same in every direction.
import ./geometry { Point, nearest_point, units_per_mile }

// The side of a square, in the map's units.
pub type Scale = Int where 1 <= it <= 256

// A square of the map. The one at 0, 0 is centered on the middle of the map.
pub data Square { east: Int, north: Int }

pub data Viewport {
  scale: Scale = units_per_mile,
  // The point in the middle of the screen.
  center: Point = Point { x: 0, y: 0 },
  columns: Size = 0,
  rows: Size = 0,
}

pub fn Viewport.square_of(self, point: Point) -> Square {
  Square {
    east: (point.x + @scale / 2).floor_div(@scale),
    north: (point.y + @scale / 2).floor_div(@scale),
  }
}

// From the middle of a square to just past its corner, in the map's units.
pub fn Viewport.square_radius(self) -> F64 { F64(@scale) * 0.75 }

// Where the cursor stops in a square. That's its middle, unless the map ends first.
fn Viewport.spot_in(self, square: Square) -> Point {
  nearest_point(square.east * @scale, square.north * @scale)
}

// Returns the spot in the square that's this many squares from a point, or else in the last one on
// the map.
pub fn Viewport.step(self, from: Point, east: Int, north: Int) -> Point {
  square = @square_of(from)
  @spot_in(@square_of(@spot_in(Square { east: square.east + east, north: square.north + north })))
}

// Returns the left column and the row of a point's square.
pub fn Viewport.cell_of(self, point: Point) -> (Int, Int) {
  square = @square_of(point)
  middle = @square_of(@center)
  (2 * (@columns / 4 + square.east - middle.east), @rows / 2 - (square.north - middle.north))
}

// Like `cell_of`, but in braille dots, of which a square has four each way.
pub fn Viewport.dot_of(self, point: Point) -> (Int, Int) {
  middle = @square_of(@center)
  east = (4 * point.x + @scale / 2).floor_div(@scale) - 4 * middle.east
  north = (4 * point.y + @scale / 2).floor_div(@scale) - 4 * middle.north
  (4 * (@columns / 4) + east + 1, 4 * (@rows / 2) - north + 1)
}

// Scrolls just far enough to keep a point away from the edges.
pub fn Viewport.follow(edit self, point: Point) {
  square = @square_of(point)
  middle = @square_of(@center)
  across = max(@columns / 4 - 3, 0)
  down = max(@rows / 2 - 2, 0)
  east = middle.east.clamp(square.east - across, square.east + across)
  north = middle.north.clamp(square.north - down, square.north + down)
  @center = nearest_point(east * @scale, north * @scale)
}

pub fn Viewport.shows(self, point: Point) -> Bool {
  (column, row) = @cell_of(point)
  0 <= column < @columns - 1 and 0 <= row < @rows
}

// Returns the spot in each square that's on the screen, and at least partly on the map.
pub fn Viewport.spots(self) -> List<Point> {
  middle = @square_of(@center)
  var spots = List<Point>()
  for row in 0..@rows {
    for across in 0..@columns.ceil_div(2) {
      square = Square {
        east: middle.east + across - @columns / 4,
        north: middle.north + @rows / 2 - row,
      }

      if @square_of(@spot_in(square)) == square { spots.push(@spot_in(square)) }
    }
  }

  spots
}

// Centers the points, and zooms in as far as will leave them all clear of the edges.
pub fn Viewport.show_all(edit self, points: [Point]) {
  @center = (geometry.bounds(points) else return).middle()
  @scale = 1
  while points.any(point => @would_scroll_for(point)) { @scale = Scale.of(@scale * 2) else return }
}

fn Viewport.would_scroll_for(self, point: Point) -> Bool {
  var scrolled = copy self
  scrolled.follow(point)
  @square_of(scrolled.center) != @square_of(@center)
}

pub fn Viewport.zoom_in(edit self, around: Point) {
  @scale = Scale.of(@scale / 2) else return
  @center = around
}

pub fn Viewport.zoom_out(edit self, around: Point) {
  @scale = Scale.of(@scale * 2) else return
  @center = around
}

pub fn Viewport.scale_text(self) -> Text {
  match @scale {
    1 => "¼ mile"
    2 => "½ mile"
    else => (@scale / units_per_mile).with_noun("mile", "miles")
  }
}

test "the point that's followed is on the screen" (scale: Scale, center: Point, point: Point) {
  var viewport = Viewport { scale, center, columns: 50, rows: 20 }
  viewport.follow(point)
  expect viewport.shows(point)
}

test "the whole map fits on a small screen" (points: List<Point>) {
  var viewport = Viewport { columns: 50, rows: 20 }
  viewport.show_all(points)
  expect points.all(point => viewport.shows(point))
}

test "the cursor only stops where the shading was tried" (from: Point, east: i8, north: i8) {
  var viewport = Viewport { scale: 1 << each(0..=8), columns: 20, rows: 10 }
  spot = viewport.step(from, east, north)
  viewport.follow(spot)
  expect viewport.spots().has(spot)
}
