// Points on the map. They lie on a grid of quarter miles, with x to the east and y to the north.

pub const units_per_mile = 4

// The map reaches 500 miles each way from its middle, which keeps all the arithmetic exact.
pub const map_edge = 2000

pub type Coordinate = Int where -map_edge <= it <= map_edge
pub data Point { x: Coordinate, y: Coordinate }

// Returns none if that's off the map.
pub fn point_at(x: Int, y: Int) -> Point? {
  Point { x: try Coordinate.of(x), y: try Coordinate.of(y) }
}

// Returns the point on the map that's nearest to x and y, so that a cursor stops at the edge.
pub fn nearest_point(x: Int, y: Int) -> Point {
  Point { x: x.clamp(-map_edge, map_edge), y: y.clamp(-map_edge, map_edge) }
}

pub fn squared_distance(a: Point, b: Point) -> Size {
  (a.x - b.x) * (a.x - b.x) + (a.y - b.y) * (a.y - b.y)
}

expect point_at(map_edge + 1, 0) is none
expect nearest_point(map_edge + 1, -3) == Point { x: map_edge, y: -3 }
