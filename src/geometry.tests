// On a grid this small, points often coincide or fall in a line.
type Near = Int where -3 <= it <= 3

fn at(x: Int, y: Int) -> Point { Point { x, y } }
fn leg(x1: Int, y1: Int, x2: Int, y2: Int) -> Leg { Leg { from: at(x1, y1), to: at(x2, y2) } }

fn crossing_count(road: [Point], river: [Point]) -> Int {
  legs(road).sum(stretch => legs(river).count(water => crosses(stretch, water)))
}

expect point_at(map_edge + 1, 0) is none
expect nearest_point(map_edge + 1, -3) == at(map_edge, -3)
expect yards_between(at(0, 0), at(12, 16)) == 5 * 1760
expect yards_between(at(0, 0), at(1, 1)) == 623
expect yards_along([at(0, 0), at(4, 0), at(4, 8)]) == 3 * 1760
expect leg(0, 0, 8, 0).gap(at(4, 3)) == 3.0 and leg(0, 0, 8, 0).gap(at(11, 4)) == 5.0

test "a road meets a river only where both of them run" {
  expect meeting_point(leg(-4, 0, 4, 4), leg(0, -9, 0, 9))?.rounded == at(0, 2)
  expect meeting_point(leg(4, 4, -4, 0), leg(0, 9, 0, -9))?.rounded == at(0, 2)
  expect meeting_point(leg(-4, 0, -1, 0), leg(0, -9, 0, 9)) is none
  expect meeting_point(leg(-4, 10, 4, 10), leg(0, -9, 0, 9)) is none
  expect meeting_point(leg(0, -2, 0, 2), leg(0, -9, 0, 9)) is none
}

test "a place on a river is on its west bank, or else its south bank" {
  expect crosses(leg(0, 0, 4, 0), leg(0, -9, 0, 9))
    and not crosses(leg(0, 0, -4, 0), leg(0, -9, 0, 9))
  expect crosses(leg(0, 0, 0, 4), leg(9, 0, -9, 0))
    and not crosses(leg(0, 0, 0, -4), leg(9, 0, -9, 0))
}

test "no road slips across a river that divides the map" (
  road: List<(Near, Near)>,
  river: List<(Near, Near)>,
) {
  west_to_east = [at(-9, 0)] + road.map(((x, y)) => at(x, y)) + [at(9, 0)]
  south_to_north = [at(0, -9)] + river.map(((x, y)) => at(x, y)) + [at(0, 9)]
  expect crossing_count(west_to_east, south_to_north) % 2 == 1
}

test "the meeting point is beside both the road and the river" (road: Leg, river: Leg) {
  point = meeting_point(road, river)?.rounded else return
  expect road.gap(point) < 0.71 and river.gap(point) < 0.71
}

test "a detour is never shorter" (a: Point, b: Point, c: Point) {
  expect yards_along([a, b, c]) >= yards_between(a, c)
}
