// The shortest route along the roads that are open in a book.
part proofs/routes

import graph
import ./county { County }
import ./geometry { yards_along }
import ./places { PlaceId }
import ./series { BookNumber }
import ./tracks { is_open, waters }

// An open road, as a traveler sees it.
pub data Link { from: PlaceId, to: PlaceId, yards: Size }

// Returns a link for each of the county's roads, or none for one that's closed in this book.
pub fn open_links(county: County, book: BookNumber) -> List<Link?> {
  claim result.size == county.roads.size
  claim every index, road in county.roads {
    (result[index] is not none) == is_open(county, road, waters(county), book)
  }

  claim every index, road in county.roads {
    if result[index] is some(link) {
      link.from == road.from
        and link.to == road.to
        and link.yards == yards_along(county.line_of(road))
    }
  }

  claim are_a_quarter_mile(result)

  water = waters(county)
  county.roads.map(road => if is_open(county, road, water, book) {
    Link { from: road.from, to: road.to, yards: yards_along(county.line_of(road)) }
  } else {
    none
  })
}

// `roads` are positions in the county's list, and `stops` includes both ends.
pub data Route { yards: Size, roads: List<Size>, stops: List<PlaceId> }

// The route goes from one place to the other by open roads, each of which begins where the last one
// ended, and its length is theirs.
pub spec fn is_route(links: [Link?], route: Route, from: PlaceId, to: PlaceId) -> Bool {
  route.stops.size == route.roads.size + 1
    and route.stops[0] == from
    and route.stops[route.roads.size] == to
    and (every at, road in route.roads { joins(links, road, route.stops[at], route.stops[at + 1]) })
    and route.yards == route.roads.sum(road => length_of(links, road))
}

spec fn joins(links: [Link?], road: Int, a: PlaceId, b: PlaceId) -> Bool {
  0 <= road < links.size
    and links[road] is some(link)
    and (link.from == a and link.to == b or link.from == b and link.to == a)
}

spec fn length_of(links: [Link?], road: Int) -> Int {
  if 0 <= road < links.size and links[road] is some(link) { link.yards } else { 0 }
}

// What was found is a route, and no other is shorter. If nothing was found, there's no route.
pub spec fn is_shortest(links: [Link?], found: Route?, from: PlaceId, to: PlaceId) -> Bool {
  (if found is some(route) { is_route(links, route, from, to) } else { true })
    and every other: Route {
      if is_route(links, other, from, to) { found is some(route) and route.yards <= other.yards }
    }
}

// The roads that are open in one book.
pub type Atlas {
  pub readonly links: List<Link?>,
  // The place at each node of the network.
  pub readonly stops: List<PlaceId>,
  nodes: Map<PlaceId, Size>,
  // The road on each edge, its two nodes and its length.
  roads: List<Size>,
  edges: List<(Int, Int)>,
  yards: List<u32>,
  network: graph.Network,
}
  claim are_numbered(@stops, @nodes)
  claim are_edges_of(@links, @stops, @roads, @edges, @yards)
  claim is_network_of(@network, @stops.size, @edges)

pub fn Atlas.new(county: County, book: BookNumber) -> Atlas {
  claim result.links == open_links(county, book) and result.stops == county.places.keys()

  Atlas.of_links(county.places.keys(), open_links(county, book))
}

fn Atlas.of_links(take stops: List<PlaceId>, take links: List<Link?>) -> Atlas {
  proved require stops.all_distinct(id => id)
  claim result.links == links and result.stops == stops

  var nodes = Map<PlaceId, Size>()
  for node, id in stops {
    invariant are_numbered(stops[..node], nodes)

    nodes[id] = node
  }

  var roads = List<Size>(), edges = List<(Int, Int)>(), yards = List<u32>()
  for road, found in links {
    invariant are_edges_of(links[..road], stops, roads, edges, yards)

    link = found else continue
    roads.push(road)
    edges.push((nodes[link.from], nodes[link.to]))
    yards.push(u32(link.yards))
  }

  network = graph.Network.undirected(stops.size, edges) else panic("each road joins two places")
  Atlas { links, stops, nodes, roads, edges, yards, network }
}

// Returns the same atlas without the roads to one place.
pub fn Atlas.avoiding(self, id: PlaceId) -> Atlas {
  Atlas.of_links(@stops, @links.map(link => if link?.from == id or link?.to == id {
    none
  } else {
    link
  }))
}

// Returns the shortest route from each place that can reach this one.
pub fn Atlas.routes_to(self, to: PlaceId) -> Map<PlaceId, Route> {
  claim every from, route in result { is_shortest(@links, route, from, to) }

  // A place is left out only if it has no route.
  claim every from in @stops { is_shortest(@links, result.get(from), from, to) }

  paths = @paths_to(to)
  var routes = Map<PlaceId, Route>()
  for from in @stops { routes[from] = @route_along(paths, from, to) else continue }
  routes
}

// Returns the length of the shortest route to each place that can be reached.
pub fn Atlas.yards_from(self, from: PlaceId) -> Map<PlaceId, Size> {
  paths = @paths_to(from)
  var yards = Map<PlaceId, Size>()
  for node, id in @stops { yards[id] = Size(paths.cost(node) else continue) }
  yards
}

// Every road goes both ways, so the last step from `to` is the first step toward it.
fn Atlas.paths_to(self, to: PlaceId) -> graph.ShortestPaths {
  claim lead_to(self, result, to)

  // allow(slow-guard): it checks just the one starting node.
  @network.shortest_paths([@nodes[to]], @yards)
}

fn Atlas.route_along(self, paths: graph.ShortestPaths, from: PlaceId, to: PlaceId) -> Route? {
  proved require lead_to(self, paths, to)
  claim is_shortest(@links, result, from, to)

  proof none_is_shorter(self, paths, from, to)
  var node = @nodes[from]
  yards = Size(try paths.cost(node))
  var roads = List<Size>(), stops: List<PlaceId> = [from]
  while @stops[node] != to {
    invariant stops.size == roads.size + 1
      and stops[0] == from
      and stops[roads.size] == @stops[node]
    invariant every at, road in roads { joins(@links, road, stops[at], stops[at + 1]) }
    invariant yards == roads.sum(road => length_of(@links, road)) + paths.cost_spec(node)

    (next, edge) = paths.last_step(node) else panic("a place that was reached has a route back")
    proof step_is_road(self, paths, to, node)
    roads.push(@roads[edge])
    stops.push(@stops[next])
    node = Size(next)
  }

  Route { yards, roads, stops }
}

// An atlas that has already been searched from some places, so that routes to one share the work.
pub type Guide { pub readonly atlas: Atlas, paths: Map<PlaceId, graph.ShortestPaths> }
  claim every to, found in @paths { lead_to(@atlas, found, to) }

pub fn Guide.new(take atlas: Atlas, goals: [PlaceId]) -> Guide {
  claim result.atlas.links == (old atlas).links

  var paths = Map<PlaceId, graph.ShortestPaths>()
  for to in goals {
    if not paths.has(to) { paths[to] = atlas.paths_to(to) }
  }

  Guide { atlas, paths }
}

// Returns the shortest route to one of its goals, or none if the open roads don't join the places.
pub fn Guide.route(self, from: PlaceId, to: PlaceId) -> Route? {
  claim is_shortest(@atlas.links, result, from, to)

  @atlas.route_along(@paths[to], from, to)
}
