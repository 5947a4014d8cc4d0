import ./geometry { Point }
import ./samples { Sketch, id_of, route_between, route_in, valley }

test "a route takes the crossing that exists in its book" {
  expect route_between(valley(), 1, "Ashby", "Hall") == (8 * 1760, ["Ashby", "Ferry", "Hall"])
  expect route_between(valley(), 2, "Ashby", "Hall") is none
  expect route_between(valley(), 3, "Ashby", "Hall") == (10 * 1760, ["Ashby", "Bridge", "Hall"])
}

test "a route is the shortest along the open roads" (sketch: Sketch) {
  county = sketch.county()
  start = id_of(county, "P0")
  var shortest = Map.of_pairs([(start, 0)])
  for _ in 0..county.places.size {
    for road in county.roads.filter(road => is_open(county, road, waters(county), 1)) {
      for (near, far) in [(road.from, road.to), (road.to, road.from)] {
        total = (shortest.get(near) else continue) + yards_along(county.line_of(road))
        shortest[far] = min(total, shortest.get(far) else total)
      }
    }
  }

  for id, _ in county.places {
    expect route_in(county, 1, start, id).map(route => Int(route.yards)) == shortest.get(id)
  }
}

// The model's geometry: whether a ray to the west meets the river an odd number of times.
fn is_east_of(river: [Point], point: Point) -> Bool {
  var count = 0
  for i in 1..river.size {
    (x1, y1) = (F64(river[i - 1].x) + 0.001, F64(river[i - 1].y) + 0.000001)
    (x2, y2) = (F64(river[i].x) + 0.001, F64(river[i].y) + 0.000001)
    y = F64(point.y)
    if (y1 < y) != (y2 < y) and x1 + (x2 - x1) * (y - y1) / (y2 - y1) < F64(point.x) { count += 1 }
  }

  count % 2 == 1
}

test "nobody changes banks without calling at that book's bridge or ferry" (sketch: Sketch) {
  county = sketch.county()
  river = county.rivers[0].line
  for book in 1..=2 {
    for from, start in county.places {
      for to, end in county.places {
        route = route_in(county, book, from, to) else continue
        if is_east_of(river, start.at) == is_east_of(river, end.at) { continue }
        expect route.stops.any(id => {
          details = county.place(id).details
          not (if book == 1 { details.bridge } else { details.ferry }).is_empty()
        })
      }
    }
  }
}
