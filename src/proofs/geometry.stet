// Why the test in `crosses`, which asks which side each end is on, finds just the legs that meet.
part of geometry

// How far a point is to the left of a line, on the fine map, if the line is shifted as rivers are.
// With a `shift` of -1, it's the point that's shifted.
spec fn leftness(line: Leg, point: Point, shift: Int) -> Int {
  fineness * turn_of(line, point)
    + shift * (hair * (line.to.y - line.from.y) - (line.to.x - line.from.x))
}

spec fn turn_of(line: Leg, point: Point) -> Int {
  (line.to.x - line.from.x) * (point.y - line.from.y)
    - (line.to.y - line.from.y) * (point.x - line.from.x)
}

// The shift is too small to carry a line past any point of the grid, and leaves none on it.
proof fn side_is_exact(line: Leg, point: Point, shift: Int) {
  require shift == 1 or shift == -1
  claim line.has_on_left(point, -shift) == (leftness(line, point, shift) > 0)
  claim (leftness(line, point, shift) == 0) == (line.from == line.to)
}

// Two legs can only meet at a point that divides each as the other's line does.
proof fn meeting_divides(road: Leg, river: Leg, meeting: Meeting) {
  require meets(road, river, meeting, 1)
  claim (meeting.whole - meeting.on_road) * leftness(river, road.from, 1)
      + meeting.on_road * leftness(river, road.to, 1)
    == 0
  claim (meeting.whole - meeting.on_river) * leftness(road, river.from, -1)
      + meeting.on_river * leftness(road, river.to, -1)
    == 0
}

proof fn opposite_sides(a: Int, b: Int, part: Int, whole: Int) {
  require 0 <= part <= whole, whole > 0, (whole - part) * a + part * b == 0
  claim (a == 0 or b == 0) or (a > 0) != (b > 0)
}

proof fn meeting_is_found(road: Leg, river: Leg, meeting: Meeting) {
  require meets(road, river, meeting, 1)
  claim straddle(road, river)

  meeting_divides(road, river, meeting)

  // The same holds for each of the four ends.
  side_is_exact(river, road.from, 1)
  side_is_exact(river, road.to, 1)
  side_is_exact(road, river.from, -1)
  side_is_exact(road, river.to, -1)
  opposite_sides(
    leftness(river, road.from, 1),
    leftness(river, road.to, 1),
    meeting.on_road,
    meeting.whole,
  )

  // And the same for the river's ends.
  opposite_sides(
    leftness(road, river.from, -1),
    leftness(road, river.to, -1),
    meeting.on_river,
    meeting.whole,
  )
}

// Each leg's ends are on opposite sides of the other's line.
spec fn straddle(road: Leg, river: Leg) -> Bool {
  (leftness(river, road.from, 1) > 0) != (leftness(river, road.to, 1) > 0)
    and (leftness(road, river.from, -1) > 0) != (leftness(road, river.to, -1) > 0)
}

// Where the two lines meet, if they aren't parallel.
spec fn meeting_of(road: Leg, river: Leg, shift: Int) -> Meeting {
  Meeting {
    on_road: leftness(river, road.from, shift).abs(),
    on_river: leftness(road, river.from, -shift).abs(),
    whole: (leftness(river, road.from, shift) - leftness(river, road.to, shift)).abs(),
  }
}

spec fn are_opposite(a: Int, b: Int) -> Bool { a != b and (a <= 0 <= b or b <= 0 <= a) }

proof fn lines_meet(road: Leg, river: Leg, shift: Int) {
  require shift == 0 or shift == 1
  require are_opposite(leftness(river, road.from, shift), leftness(river, road.to, shift))
  require are_opposite(leftness(road, river.from, -shift), leftness(road, river.to, -shift))
  claim meets(road, river, meeting_of(road, river, shift), shift)

  spec a = leftness(river, road.from, shift)
  spec c = leftness(road, river.from, -shift)
  spec whole = a - leftness(river, road.to, shift)
  prove whole == leftness(road, river.to, -shift) - c
  prove fineness * between(road.from.x, road.to.x, a, whole)
    == fineness * between(river.from.x, river.to.x, -c, whole) + shift * hair * whole

  prove fineness * between(road.from.y, road.to.y, a, whole)
    == fineness * between(river.from.y, river.to.y, -c, whole) + shift * whole
}

proof fn sides_decide(road: Leg, river: Leg) {
  claim straddle(road, river) == any meeting: Meeting { meets(road, river, meeting, 1) }

  prove every meeting: Meeting {
    if meets(road, river, meeting, 1) { straddle(road, river) }
  } by {
    meeting_is_found(road, river, meeting)
  }

  if straddle(road, river) { lines_meet(road, river, 1) }
}

// Ends that are on opposite sides of a shifted line are on opposite sides of the drawn one, or one
// of them is on it.
proof fn drawn_line_divides(line: Leg, a: Point, b: Point, shift: Int) {
  require shift == 1 or shift == -1
  require (leftness(line, a, shift) > 0) != (leftness(line, b, shift) > 0)
  claim are_opposite(turn_of(line, a), turn_of(line, b))
}

// So legs that cross once the river is shifted also touch as they were drawn.
proof fn drawn_legs_meet(road: Leg, river: Leg) {
  require straddle(road, river)
  claim meets(road, river, meeting_of(road, river, 0), 0)
  claim meeting_of(road, river, 0).on_road == fineness * turn_of(river, road.from).abs()
  claim meeting_of(road, river, 0).whole
    == fineness * (turn_of(river, road.from).abs() + turn_of(river, road.to).abs())

  drawn_line_divides(river, road.from, road.to, 1)
  drawn_line_divides(road, river.from, river.to, -1)
  lines_meet(road, river, 0)
}

proof fn same_on_fine_map(at: ExactPoint, road: Leg, part: Int, meeting: Meeting) {
  require is_part_way(at, road, part, at.scale)
  require meeting.on_road == fineness * part, meeting.whole == fineness * at.scale
  claim is_part_way(at, road, meeting.on_road, meeting.whole)
}

// A line that ends somewhere else has a leg that does.
proof fn line_is_a_quarter_mile(line: [Point], last: Int) {
  require 0 <= last < line.size
  decreases last
  claim range_list(0, last).sum(at => yards_between(line[at], line[at + 1]))
    >= if line[0] == line[last] { 0 } else { 440 }

  if last > 0 { line_is_a_quarter_mile(line, last - 1) }
}
