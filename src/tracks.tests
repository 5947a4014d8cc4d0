import random
import ./checks
import ./county { River }
import ./crossings
import ./samples { id_of, join, miles, put, route_between, valley }
import ./travel
import ./trials

test "a bridge doesn't carry a road that passes it by, or one that meets the river elsewhere" {
  var county = valley()
  put(edit county, "Farm", miles(4, 9))
  join(edit county, ["Mill", "Farm"])
  bends: List<Point> = [miles(-1, 4), miles(1, 4)]
  county.add_road(Road { from: id_of(county, "Bridge"), to: id_of(county, "Farm"), bends })
  expect route_between(county, each(1, 2, 3), "Mill", "Farm") is none
}

test "a road that meets the river just over half a mile from its bridge stays open" {
  var county = County.new()
  county.add_river(River { name: "Wend", line: [miles(0, -50), miles(0, 50)] })
  put(edit county, "Bridge", Point { x: -2, y: 0 }, bridge: "all")
  put(edit county, "Hall", Point { x: 38, y: 4 })
  join(edit county, ["Bridge", "Hall"])
  expect route_between(county, 1, "Bridge", "Hall") is not none
}

test "the half mile is included, though the nearest spot on the grid is further" {
  var county = County.new()
  county.add_river(River { name: "Wend", line: [Point { x: 6, y: -2 }, Point { x: -2, y: 4 }] })
  put(edit county, "Bridge", miles(0, 0), bridge: "all")
  put(edit county, "Hall", miles(3, 4))
  put(edit county, "Farm", miles(30, 41))
  join(edit county, ["Hall", "Bridge", "Farm"])
  expect route_between(county, 1, "Bridge", "Hall") is not none
  expect route_between(county, 1, "Bridge", "Farm") is none
}

// Returns where a road crosses a river, as x and y over a common denominator, by Cramer's rule.
fn true_meeting(road: Leg, river: Leg) -> (Int, Int, Int) {
  (a, b, c, d) = (road.from, road.to, river.from, river.to)
  (of_road, of_river) = (a.x * b.y - a.y * b.x, c.x * d.y - c.y * d.x)
  x = of_road * (c.x - d.x) - (a.x - b.x) * of_river
  y = of_road * (c.y - d.y) - (a.y - b.y) * of_river
  whole = (a.x - b.x) * (c.y - d.y) - (a.y - b.y) * (c.x - d.x)
  if whole < 0 { (-x, -y, -whole) } else { (x, y, whole) }
}

fn random_point(edit rng: random.Rng, middle: Point, reach: Int) -> Point {
  (east, north) = (rng.between(-reach, reach), rng.between(-reach, reach))
  geometry.nearest_point(middle.x + east, middle.y + north)
}

// Few meetings are near enough to the half mile to tell, so each run tries many.
test "a crossing carries just what's within half a mile, truly or on the grid, however he goes" (
  seed: u32,
  site: Point,
) {
  var rng = random.new(u64(seed))
  for _ in 0..100 {
    far = random_point(edit rng, site, 4 << rng.below(10))
    (beside, bend) =
      (random_point(edit rng, site, 3), random_point(edit rng, site, 4 << rng.below(10)))
    river = Leg {
      from: geometry.nearest_point(2 * beside.x - bend.x, 2 * beside.y - bend.y),
      to: bend,
    }

    if not geometry.crosses(Leg { from: site, to: far }, river) { continue }

    (x, y, whole) = true_meeting(Leg { from: site, to: far }, river)
    (east, north) = (i128(x - site.x * whole), i128(y - site.y * whole))
    on_the_grid = Point {
      x: (2 * x + whole).floor_div(2 * whole),
      y: (2 * y + whole).floor_div(2 * whole),
    }

    is_carried = east * east + north * north <= 4 * i128(whole) * i128(whole)
      or geometry.squared_distance(site, on_the_grid) <= 4

    var county = County.new()
    county.add_river(River { name: "Wend", line: [river.from, river.to] })
    (bridge, ferry) = if rng.chance(0.5) { ("all", "") } else { ("", "all") }
    put(edit county, "Crossing", site, bridge, ferry)
    put(edit county, "Hall", far)
    (from, to) = if rng.chance(0.5) { ("Crossing", "Hall") } else { ("Hall", "Crossing") }
    join(edit county, [from, to])
    for said in [
      "{from} is within 9999 miles of {to}",
      "Leave {from} at noon, gallop to {to}, arrive by noon",
      "Leave {from} at noon, gallop across country to {to}, arrive by noon",
    ] {
      samples.say(edit county, 1, said)
    }

    county.set_speeds(travel.Speeds { gallop: 9999 })
    expect checks.findings(county).map(finding => finding.holds) == List.filled(3, is_carried)
    expect (trials.Trial(county, id_of(county, "Hall")).fit(far) is :fits) == is_carried
    expect crossings.fords_in(county, 1) == if is_carried { [] } else { [on_the_grid] }
  }
}
