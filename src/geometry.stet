// Points on the map. They lie on a grid of quarter miles, with x to the east and y to the north.
part proofs/geometry

pub const units_per_mile = 4
pub const yards_per_mile = 1760
pub const yards_per_unit = yards_per_mile / units_per_mile

// The map reaches 500 miles each way from its middle, which keeps all the arithmetic exact.
pub const map_edge = 2000

pub type Coordinate = Int where -map_edge <= it <= map_edge
pub data Point { x: Coordinate, y: Coordinate }

// Returns none if that's off the map.
pub fn point_at(x: Int, y: Int) -> Point? {
  Point { x: try Coordinate.of(x), y: try Coordinate.of(y) }
}

// Returns the point on the map that's nearest to x and y, so that a cursor stops at the edge.
pub fn nearest_point(x: Int, y: Int) -> Point {
  Point { x: x.clamp(-map_edge, map_edge), y: y.clamp(-map_edge, map_edge) }
}

pub fn squared_distance(a: Point, b: Point) -> Size {
  (a.x - b.x) * (a.x - b.x) + (a.y - b.y) * (a.y - b.y)
}

pub data Bounds { south_west: Point, north_east: Point }

// Returns none if there are no points.
pub fn bounds(points: [Point]) -> Bounds? {
  xs = points.map(point => point.x)
  ys = points.map(point => point.y)
  Bounds {
    south_west: Point { x: try xs.min(), y: try ys.min() },
    north_east: Point { x: try xs.max(), y: try ys.max() },
  }
}

pub fn Bounds.middle(self) -> Point {
  Point { x: (@south_west.x + @north_east.x) / 2, y: (@south_west.y + @north_east.y) / 2 }
}

// The distance as the crow flies. It's rounded up, so that a detour is never shorter than it.
pub fn yards_between(a: Point, b: Point) -> Size {
  // A quarter mile is 440 yards.
  spec exact = 440 * 440 * ((a.x - b.x) * (a.x - b.x) + (a.y - b.y) * (a.y - b.y))
  claim exact <= result * result and (result == 0 or (result - 1) * (result - 1) < exact)

  squared = squared_distance(a, b) * yards_per_unit * yards_per_unit
  root = squared.isqrt()
  if root * root == squared { root } else { root + 1 }
}

// A straight stretch of a road or a river.
pub data Leg { from: Point, to: Point }

pub fn legs(line: [Point]) -> List<Leg> {
  claim result.size == max(line.size - 1, 0)
  claim every at, leg in result { leg.from == line[at] and leg.to == line[at + 1] }

  List.filled_by(max(line.size - 1, 0), i => Leg { from: line[i], to: line[i + 1] })
}

pub fn yards_along(line: [Point]) -> Size {
  claim result
    == range_list(0, max(line.size - 1, 0)).sum(at => yards_between(line[at], line[at + 1]))
  claim if line.size > 0 and line[0] != line[line.size - 1] { result >= 440 } by {
    line_is_a_quarter_mile(line, line.size - 1)
  }

  legs(line).sum(leg => yards_between(leg.from, leg.to))
}

// Positive if the point is to the left of the leg, negative if it's to the right.
fn Leg.turn(self, point: Point) -> Int {
  (@to.x - @from.x) * (point.y - @from.y) - (@to.y - @from.y) * (point.x - @from.x)
}

// Says which side a point is on, if it's nudged a hair east, and a far smaller hair north. With a
// `nudge` of -1, it goes west and south.
fn Leg.has_on_left(self, point: Point, nudge: Int) -> Bool {
  if @turn(point) != 0 { return @turn(point) > 0 }
  if @to.y != @from.y { (@from.y - @to.y) * nudge > 0 } else { (@to.x - @from.x) * nudge > 0 }
}

// A point that's `on_road / whole` of the way along a road, and `on_river / whole` along a river.
spec data Meeting { on_road: Int, on_river: Int, whole: Int }

// On a map that's this many times finer, a river is shifted `hair` to the east and 1 to the north.
const fineness = 100_000_000
const hair = 10_000

// Whether those are the same point. With a `shift` of 0, the river is just where it was drawn.
spec fn meets(road: Leg, river: Leg, meeting: Meeting, shift: Int) -> Bool {
  Meeting { on_road, on_river, whole } = meeting
  whole > 0
    and 0 <= on_road <= whole
    and 0 <= on_river <= whole
    and fineness * between(road.from.x, road.to.x, on_road, whole)
      == fineness * between(river.from.x, river.to.x, on_river, whole) + shift * hair * whole
    and fineness * between(road.from.y, road.to.y, on_road, whole)
      == fineness * between(river.from.y, river.to.y, on_river, whole) + shift * whole
}

// `whole` times the coordinate that's `part / whole` of the way from one to another.
spec fn between(from: Int, to: Int, part: Int, whole: Int) -> Int {
  from * whole + (to - from) * part
}

// Rivers count as lying a hair to the east and north of where they're drawn. So a mill that stands
// right on one is on a definite bank, and no road slips across through it, or through a bend.
pub fn crosses(road: Leg, river: Leg) -> Bool {
  // It's true just when the two have a point in common.
  claim result == any meeting: Meeting { meets(road, river, meeting, 1) }
  claim result == straddle(road, river)

  // Each of the four tests says just which side of a shifted line an end is on.
  proof side_is_exact(river, road.from, 1)
  proof side_is_exact(river, road.to, 1)
  proof side_is_exact(road, river.from, -1)
  proof side_is_exact(road, river.to, -1)
  proof sides_decide(road, river)
  river.has_on_left(road.from, -1) != river.has_on_left(road.to, -1)
    and road.has_on_left(river.from, 1) != road.has_on_left(river.to, 1)
}

// A point that needn't be on the grid. It's at `x / scale` and `y / scale`.
pub type ExactPoint {
  pub readonly x: Int,
  pub readonly y: Int,
  pub readonly scale: Int,
  pub readonly rounded: Point,
}
  // It's within half a step of the rounded point, both east to west and north to south.
  claim @scale > 0
    and 2 * (@rounded.x * @scale - @x).abs() <= @scale
    and 2 * (@rounded.y * @scale - @y).abs() <= @scale

// Returns just where a road crosses a river, if it does.
pub fn meeting_point(road: Leg, river: Leg) -> ExactPoint? {
  claim (result is not none) == crosses(road, river)
  claim if result is some(at) {
    any meeting: Meeting {
      meets(road, river, meeting, 0) and is_part_way(at, road, meeting.on_road, meeting.whole)
    }
  }

  if not crosses(road, river) { return none }

  // A turn is in proportion to how far that end of the road is from the river.
  before = river.turn(road.from).abs()
  whole = before + river.turn(road.to).abs()
  proof drawn_legs_meet(road, river)
  at = road.exactly_part_way(before, whole)
  proof same_on_fine_map(at, road, before, meeting_of(road, river, 0))
  at
}

fn Leg.exactly_part_way(self, part: Int, whole: Int) -> ExactPoint {
  require whole > 0
  claim result.scale == whole and is_part_way(result, self, part, whole)

  ExactPoint {
    x: @from.x * whole + (@to.x - @from.x) * part,
    y: @from.y * whole + (@to.y - @from.y) * part,
    scale: whole,
    rounded: @part_way(part, whole),
  }
}

// The point is just `part / whole` of the way along the leg.
spec fn is_part_way(at: ExactPoint, leg: Leg, part: Int, whole: Int) -> Bool {
  at.x * whole == between(leg.from.x, leg.to.x, part, whole) * at.scale
    and at.y * whole == between(leg.from.y, leg.to.y, part, whole) * at.scale
}

// The point is within half a step of the one that's `part / whole` of the way along the leg, both
// east to west and north to south.
spec fn is_nearest(at: Point, leg: Leg, part: Int, whole: Int) -> Bool {
  2 * (at.x * whole - between(leg.from.x, leg.to.x, part, whole)).abs() <= whole
    and 2 * (at.y * whole - between(leg.from.y, leg.to.y, part, whole)).abs() <= whole
}

// How far a point is from the nearest part of the leg, in the map's units.
pub fn Leg.gap(self, point: Point) -> F64 {
  along = @along(point)
  squared_length = squared_distance(@from, @to)
  if along <= 0 { return F64(squared_distance(@from, point)).sqrt() }
  if along >= squared_length { return F64(squared_distance(@to, point)).sqrt() }
  F64(@turn(point).abs()) / F64(squared_length).sqrt()
}

// Returns the point of the grid that's nearest to where the leg passes a point.
pub fn Leg.nearest(self, point: Point) -> Point {
  squared_length = squared_distance(@from, @to)
  along = @along(point)
  if along <= 0 {
    @from
  } else if along >= squared_length {
    @to
  } else {
    @part_way(along, squared_length)
  }
}

fn Leg.along(self, point: Point) -> Int {
  (@to.x - @from.x) * (point.x - @from.x) + (@to.y - @from.y) * (point.y - @from.y)
}

pub fn Leg.part_way(self, part: Int, whole: Int) -> Point {
  claim if whole > 0 { is_nearest(result, self, part, whole) }

  Point {
    x: @from.x + (2 * part * (@to.x - @from.x) + whole).floor_div(2 * whole),
    y: @from.y + (2 * part * (@to.y - @from.y) + whole).floor_div(2 * whole),
  }
}

pub fn gap_to_line(line: [Point], point: Point) -> F64 {
  var least = F64.infinity()
  for leg in legs(line) { least = min(least, leg.gap(point)) }
  least
}
