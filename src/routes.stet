// Which roads are open in a book, and the shortest way along them.
part proofs/routes

import graph
import ./county { County, Road }
import ./geometry { ExactPoint, Leg, Point, legs, meeting_point, squared_distance, yards_along }
import ./places { Place, PlaceId }
import ./series { BookNumber }

// A bridge or a ferry carries its own roads over any water within half a mile of it.
pub const crossing_reach = 2

// Water that's a little further counts too, if its nearest spot on the grid is within reach.
pub fn is_within_reach(place: Point, water: ExactPoint) -> Bool {
  claim result == reaches(place, water)

  // That's never further than 0.64 miles.
  claim if result { is_within(place, water, 64) } by { rounding_adds_little(place, water) }

  (east, north) = (i128(water.x - place.x * water.scale), i128(water.y - place.y * water.scale))
  reach = i128(crossing_reach * water.scale)
  east * east + north * north <= reach * reach or is_beside(place, water.rounded)
}

pub fn is_beside(place: Point, spot: Point) -> Bool {
  squared_distance(place, spot) <= crossing_reach * crossing_reach
}

// The water is no more than half a mile away, or else its nearest spot on the grid is.
spec fn reaches(place: Point, water: ExactPoint) -> Bool {
  (east, north) = (water.rounded.x - place.x, water.rounded.y - place.y)
  is_within(place, water, 50) or east * east + north * north <= 4
}

// It's no more than this many hundredths of a mile away. A step of the grid is 25 of them.
spec fn is_within(place: Point, water: ExactPoint, hundredths: Int) -> Bool {
  (east, north) = (water.x - place.x * water.scale, water.y - place.y * water.scale)
  25 * 25 * (east * east + north * north) <= hundredths * hundredths * (water.scale * water.scale)
}

// The line of one road, or of one stage across country, with the places at its ends. They may be
// somewhere that they're only being tried.
pub data Track { from: read Place, to: read Place, line: List<Point> }

pub fn track_of(county: County, road: Road) -> Track {
  claim county.places.get(road.from) == result.from and county.places.get(road.to) == result.to
  claim result.line == [result.from.at] + road.bends + [result.to.at]

  Track { from: county.place(road.from), to: county.place(road.to), line: county.line_of(road) }
}

pub fn waters(county: County) -> List<Leg> {
  // It has every leg of every river, and nothing else.
  claim every river in county.rivers {
    every leg in legs(river.line) { result.has(leg) }
  }

  claim every leg in result {
    any river in county.rivers { legs(river.line).has(leg) }
  }

  county.rivers.flat_map(river => legs(river.line))
}

// Returns each point at which the road crosses a river.
pub fn Track.meetings(self, water: [Leg]) -> List<ExactPoint> {
  claim every leg in legs(@line) {
    every river in water {
      if meeting_point(leg, river) is some(at) { result.has(at) }
    }
  }

  claim every at in result {
    any leg in legs(@line) {
      any river in water { meeting_point(leg, river) == at }
    }
  }

  legs(@line).flat_map(leg => meetings_along(leg, water))
}

fn meetings_along(leg: Leg, water: [Leg]) -> List<ExactPoint> {
  claim every river in water {
    if meeting_point(leg, river) is some(at) { result.has(at) }
  }

  claim every at in result {
    any river in water { meeting_point(leg, river) == at }
  }

  water.filter_map(river => meeting_point(leg, river))
}

// Returns the meetings that have no bridge or ferry in this book.
pub fn Track.fords(self, water: [Leg], book: BookNumber) -> List<ExactPoint> {
  @meetings(water).filter(at => not @is_carried_over(at, book))
}

pub fn Track.is_carried_over(self, at: ExactPoint, book: BookNumber) -> Bool {
  carries(@from, at, book) or carries(@to, at, book)
}

pub fn Track.is_ever_carried_over(self, at: ExactPoint) -> Bool {
  @from.details.has_crossing() and is_within_reach(@from.at, at)
    or @to.details.has_crossing() and is_within_reach(@to.at, at)
}

pub fn carries(place: Place, at: ExactPoint, book: BookNumber) -> Bool {
  place.crossing_in(book) is not none and is_within_reach(place.at, at)
}

// There's a bridge or a ferry in this book, and the water is within its reach.
pub spec fn has_crossing_for(place: Place, at: ExactPoint, book: Int) -> Bool {
  reaches(place.at, at) and (spans(place.details.bridge, book) or spans(place.details.ferry, book))
}

pub spec fn spans(books: [series.BookRun], book: Int) -> Bool {
  any run in books {
    run.first <= book and (run.last is none or run.last is some(last) and book <= last)
  }
}

pub fn Track.is_open(self, water: [Leg], book: BookNumber) -> Bool {
  // A road is open just when every river that it meets has a bridge or a ferry there in that book.
  claim result == every leg in legs(@line) {
    every river in water {
      if meeting_point(leg, river) is some(at) {
        has_crossing_for(@from, at, book) or has_crossing_for(@to, at, book)
      }
    }
  }

  legs(@line).all(leg => water.all(river => match meeting_point(leg, river) {
    some(at) => @is_carried_over(at, book)
    none => true
  }))
}

pub fn is_open(county: County, road: Road, water: [Leg], book: BookNumber) -> Bool {
  // The bridge or the ferry is at one of this road's own two places.
  claim result == every leg in legs(county.line_of(road)) {
    every river in water {
      if meeting_point(leg, river) is some(at) {
        has_crossing_for(county.place(road.from), at, book)
          or has_crossing_for(county.place(road.to), at, book)
      }
    }
  }

  track_of(county, road).is_open(water, book)
}

// An open road, as a traveler sees it.
pub data Link { from: PlaceId, to: PlaceId, yards: Size }

// Returns a link for each of the county's roads, or none for one that's closed in this book.
pub fn open_links(county: County, book: BookNumber) -> List<Link?> {
  claim result.size == county.roads.size
  claim every index, road in county.roads {
    (result[index] is not none) == is_open(county, road, waters(county), book)
  }

  claim every index, road in county.roads {
    if result[index] is some(link) {
      link.from == road.from
        and link.to == road.to
        and link.yards == yards_along(county.line_of(road))
    }
  }

  claim are_a_quarter_mile(result)

  water = waters(county)
  county.roads.map(road => if is_open(county, road, water, book) {
    Link { from: road.from, to: road.to, yards: yards_along(county.line_of(road)) }
  } else {
    none
  })
}

// `roads` are positions in the county's list, and `stops` includes both ends.
pub data Route { yards: Size, roads: List<Size>, stops: List<PlaceId> }

// The route goes from one place to the other by open roads, each of which begins where the last one
// ended, and its length is theirs.
pub spec fn is_route(links: [Link?], route: Route, from: PlaceId, to: PlaceId) -> Bool {
  route.stops.size == route.roads.size + 1
    and route.stops[0] == from
    and route.stops[route.roads.size] == to
    and (every at, road in route.roads { joins(links, road, route.stops[at], route.stops[at + 1]) })
    and route.yards == route.roads.sum(road => length_of(links, road))
}

spec fn joins(links: [Link?], road: Int, a: PlaceId, b: PlaceId) -> Bool {
  0 <= road < links.size
    and links[road] is some(link)
    and (link.from == a and link.to == b or link.from == b and link.to == a)
}

spec fn length_of(links: [Link?], road: Int) -> Int {
  if 0 <= road < links.size and links[road] is some(link) { link.yards } else { 0 }
}

// What was found is a route, and no other is shorter. If nothing was found, there's no route.
pub spec fn is_shortest(links: [Link?], found: Route?, from: PlaceId, to: PlaceId) -> Bool {
  (if found is some(route) { is_route(links, route, from, to) } else { true })
    and every other: Route {
      if is_route(links, other, from, to) { found is some(route) and route.yards <= other.yards }
    }
}

// The roads that are open in one book.
pub type Atlas {
  pub readonly links: List<Link?>,
  // The place at each node of the network.
  pub readonly stops: List<PlaceId>,
  nodes: Map<PlaceId, Size>,
  // The road on each edge, its two nodes and its length.
  roads: List<Size>,
  edges: List<(Int, Int)>,
  yards: List<u32>,
  network: graph.Network,
}
  claim are_numbered(@stops, @nodes)
  claim are_edges_of(@links, @stops, @roads, @edges, @yards)
  claim is_network_of(@network, @stops.size, @edges)

pub fn Atlas.new(county: County, book: BookNumber) -> Atlas {
  claim result.links == open_links(county, book) and result.stops == county.places.keys()

  Atlas.of_links(county.places.keys(), open_links(county, book))
}

fn Atlas.of_links(take stops: List<PlaceId>, take links: List<Link?>) -> Atlas {
  proved require stops.all_distinct(id => id)
  claim result.links == links and result.stops == stops

  var nodes = Map<PlaceId, Size>()
  for node, id in stops {
    invariant are_numbered(stops[..node], nodes)

    nodes[id] = node
  }

  var roads = List<Size>(), edges = List<(Int, Int)>(), yards = List<u32>()
  for road, found in links {
    invariant are_edges_of(links[..road], stops, roads, edges, yards)

    link = found else continue
    roads.push(road)
    edges.push((nodes[link.from], nodes[link.to]))
    yards.push(u32(link.yards))
  }

  network = graph.Network.undirected(stops.size, edges) else panic("each road joins two places")
  Atlas { links, stops, nodes, roads, edges, yards, network }
}

// Returns the same atlas without the roads to one place.
pub fn Atlas.avoiding(self, id: PlaceId) -> Atlas {
  Atlas.of_links(@stops, @links.map(link => if link?.from == id or link?.to == id {
    none
  } else {
    link
  }))
}

// Returns the shortest route from each place that can reach this one.
pub fn Atlas.routes_to(self, to: PlaceId) -> Map<PlaceId, Route> {
  claim every from, route in result { is_shortest(@links, route, from, to) }

  // A place is left out only if it has no route.
  claim every from in @stops { is_shortest(@links, result.get(from), from, to) }

  paths = @paths_to(to)
  var routes = Map<PlaceId, Route>()
  for from in @stops { routes[from] = @route_along(paths, from, to) else continue }
  routes
}

// Returns the length of the shortest route to each place that can be reached.
pub fn Atlas.yards_from(self, from: PlaceId) -> Map<PlaceId, Size> {
  paths = @paths_to(from)
  var yards = Map<PlaceId, Size>()
  for node, id in @stops { yards[id] = Size(paths.cost(node) else continue) }
  yards
}

// Every road goes both ways, so the last step from `to` is the first step toward it.
fn Atlas.paths_to(self, to: PlaceId) -> graph.ShortestPaths {
  claim lead_to(self, result, to)

  // allow(slow-guard): it checks just the one starting node.
  @network.shortest_paths([@nodes[to]], @yards)
}

fn Atlas.route_along(self, paths: graph.ShortestPaths, from: PlaceId, to: PlaceId) -> Route? {
  proved require lead_to(self, paths, to)
  claim is_shortest(@links, result, from, to)

  proof none_is_shorter(self, paths, from, to)
  var node = @nodes[from]
  yards = Size(try paths.cost(node))
  var roads = List<Size>(), stops: List<PlaceId> = [from]
  while @stops[node] != to {
    invariant stops.size == roads.size + 1
      and stops[0] == from
      and stops[roads.size] == @stops[node]
    invariant every at, road in roads { joins(@links, road, stops[at], stops[at + 1]) }
    invariant yards == roads.sum(road => length_of(@links, road)) + paths.cost_spec(node)

    (next, edge) = paths.last_step(node) else panic("a place that was reached has a route back")
    proof step_is_road(self, paths, to, node)
    roads.push(@roads[edge])
    stops.push(@stops[next])
    node = Size(next)
  }

  Route { yards, roads, stops }
}

// An atlas that has already been searched from some places, so that routes to one share the work.
pub type Guide { pub readonly atlas: Atlas, paths: Map<PlaceId, graph.ShortestPaths> }
  claim every to, found in @paths { lead_to(@atlas, found, to) }

pub fn Guide.new(take atlas: Atlas, goals: [PlaceId]) -> Guide {
  claim result.atlas.links == (old atlas).links

  var paths = Map<PlaceId, graph.ShortestPaths>()
  for to in goals {
    if not paths.has(to) { paths[to] = atlas.paths_to(to) }
  }

  Guide { atlas, paths }
}

// Returns the shortest route to one of its goals, or none if the open roads don't join the places.
pub fn Guide.route(self, from: PlaceId, to: PlaceId) -> Route? {
  claim is_shortest(@atlas.links, result, from, to)

  @atlas.route_along(@paths[to], from, to)
}
