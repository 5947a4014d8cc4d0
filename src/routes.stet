// Which roads are open in a book, and the shortest way along them.
import graph
import ./county { County, Road }
import ./geometry { Leg, Point, legs, meeting_point, squared_distance, yards_along }
import ./places { Place, PlaceId }
import ./series { BookNumber }

// A bridge or a ferry carries its own roads over any water within half a mile of it.
pub const crossing_reach = 2

pub fn is_within_reach(place: Point, water: Point) -> Bool {
  squared_distance(place, water) <= crossing_reach * crossing_reach
}

// A road with the places at its ends, which may be somewhere that they're only being tried.
pub data Way { from: read Place, to: read Place, line: List<Point> }

pub fn way_of(county: County, road: Road) -> Way {
  Way { from: county.place(road.from), to: county.place(road.to), line: county.line_of(road) }
}

pub fn waters(county: County) -> List<Leg> { county.rivers.flat_map(river => legs(river.line)) }

// Returns each point at which the road crosses a river.
pub fn Way.meetings(self, water: [Leg]) -> List<Point> {
  legs(@line).flat_map(leg => water.filter_map(river => meeting_point(leg, river)))
}

// Returns the meetings that have no bridge or ferry in this book.
pub fn Way.fords(self, water: [Leg], book: BookNumber) -> List<Point> {
  @meetings(water).filter(at => not @is_carried_over(at, book))
}

pub fn Way.is_carried_over(self, at: Point, book: BookNumber) -> Bool {
  carries(@from, at, book) or carries(@to, at, book)
}

pub fn Way.is_ever_carried_over(self, at: Point) -> Bool {
  @from.details.has_crossing() and is_within_reach(@from.at, at)
    or @to.details.has_crossing() and is_within_reach(@to.at, at)
}

fn carries(place: Place, at: Point, book: BookNumber) -> Bool {
  place.crossing_in(book) is not none and is_within_reach(place.at, at)
}

// There's a bridge or a ferry in this book, and it's no more than half a mile from the water.
spec fn has_crossing_for(place: Place, at: Point, book: Int) -> Bool {
  (place.at.x - at.x) * (place.at.x - at.x) + (place.at.y - at.y) * (place.at.y - at.y) <= 4
    and (spans(place.details.bridge, book) or spans(place.details.ferry, book))
}

spec fn spans(books: [series.BookRun], book: Int) -> Bool {
  any run in books {
    run.first <= book and (run.last is none or run.last is some(last) and book <= last)
  }
}

pub fn Way.is_open(self, water: [Leg], book: BookNumber) -> Bool {
  // A road is open just when every river that it meets has a bridge or a ferry there in that book.
  claim result == every leg in legs(@line) {
    every river in water {
      if meeting_point(leg, river) is some(at) {
        has_crossing_for(@from, at, book) or has_crossing_for(@to, at, book)
      }
    }
  }

  legs(@line).all(leg => water.all(river => match meeting_point(leg, river) {
    some(at) => @is_carried_over(at, book)
    none => true
  }))
}

// `roads` are positions in the county's list, and `stops` includes both ends.
pub data Route { yards: Size, roads: List<Size>, stops: List<PlaceId> }

// The roads that are open in one book.
pub type Atlas {
  // The place at each node of the network, and the road on each edge.
  stops: List<PlaceId>,
  pub readonly roads: List<Size>,
  nodes: Map<PlaceId, Size>,
  yards: List<u32>,
  network: graph.Network,
}

pub fn is_open(county: County, road: Road, water: [Leg], book: BookNumber) -> Bool {
  way_of(county, road).is_open(water, book)
}

pub fn Atlas.new(county: County, book: BookNumber) -> Atlas {
  claim every index in result.roads {
    index < county.roads.size and is_open(county, county.roads[index], waters(county), book)
  }

  water = waters(county)
  var open = List<Size>()
  for index, road in county.roads {
    if is_open(county, road, water, book) { open.push(index) }
  }

  Atlas.of_roads(county, open)
}

fn Atlas.of_roads(county: County, take roads: List<Size>) -> Atlas {
  claim result.roads == roads

  stops = county.places.keys()
  var nodes = Map<PlaceId, Size>()
  for node, id in stops { nodes[id] = node }

  edges =
    roads.map(index => (Int(nodes[county.roads[index].from]), Int(nodes[county.roads[index].to])))
  yards = roads.map(index => u32(yards_along(county.line_of(county.roads[index]))))
  network = graph.Network.undirected(stops.size, edges) else panic("each road joins two places")
  Atlas { stops, roads, nodes, yards, network }
}

// Returns the same atlas without the roads to one place.
pub fn Atlas.avoiding(self, county: County, id: PlaceId) -> Atlas {
  Atlas.of_roads(county, @roads.filter(index => not county.roads[index].ends_at(id)))
}

// Returns the shortest route to each place that can be reached.
pub fn Atlas.routes_from(self, from: PlaceId) -> Map<PlaceId, Route> {
  paths = @paths_from(from)
  var routes = Map<PlaceId, Route>()
  for node, id in @stops { routes[id] = @route_along(paths.path(node) else continue) }
  routes
}

// Returns the length of the shortest route to each place that can be reached.
pub fn Atlas.yards_from(self, from: PlaceId) -> Map<PlaceId, Size> {
  paths = @paths_from(from)
  var yards = Map<PlaceId, Size>()
  for node, id in @stops { yards[id] = Size(paths.cost(node) else continue) }
  yards
}

// Returns the shortest route, or none if the open roads don't join the two places.
pub fn Atlas.route(self, from: PlaceId, to: PlaceId) -> Route? {
  claim if result is some(route) {
    every index in route.roads { @roads.has(index) }
  }

  @route_along(try @network.shortest_path(@nodes[from], @nodes[to], @yards))
}

fn Atlas.paths_from(self, from: PlaceId) -> graph.ShortestPaths {
  // allow(slow-guard): it checks just the one starting node.
  @network.shortest_paths([@nodes[from]], @yards)
}

fn Atlas.route_along(self, path: graph.ShortestPath) -> Route {
  Route {
    yards: Size(path.cost),
    roads: path.edges.map(edge => @roads[edge]),
    stops: path.nodes.map(node => @stops[node]),
  }
}
