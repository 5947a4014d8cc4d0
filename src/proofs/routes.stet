// Why the paths that the graph library finds are the shortest routes along the open roads.
part of routes

// Each place has one node.
spec fn are_numbered(stops: [PlaceId], nodes: Map<PlaceId, Size>) -> Bool {
  (every node, id in stops { nodes.get(id) is some(found) and found == node })
    and every id, node in nodes { node < stops.size and stops[node] == id }
}

// Each edge is an open road, with that road's ends and length, and each open road has an edge.
spec fn are_edges_of(
  links: [Link?],
  stops: [PlaceId],
  roads: [Size],
  edges: [(Int, Int)],
  yards: [u32],
) -> Bool {
  edges.size == roads.size
    and yards.size == roads.size
    and (every edge, road in roads {
      road < links.size
        and links[road] is some(link)
        and 0 <= edges[edge].0 < stops.size
        and 0 <= edges[edge].1 < stops.size
        and stops[edges[edge].0] == link.from
        and stops[edges[edge].1] == link.to
        and yards[edge] == link.yards
    })
    and every road, link in links { link is none or roads.has(road) }
}

spec fn is_network_of(network: graph.Network, node_count: Int, edges: [(Int, Int)]) -> Bool {
  network.graph.node_count == node_count
    and network.edge_count == edges.size
    and network.has_only_edges(edges, true)
    and every edge in 0..edges.size {
      network.has_numbered_edge(edges[edge].0, edges[edge].1, edge)
        and network.has_numbered_edge(edges[edge].1, edges[edge].0, edge)
    }
}

// What the library says of the paths from one node.
spec fn lead_to(atlas: Atlas, paths: graph.ShortestPaths, to: PlaceId) -> Bool {
  atlas.nodes.get(to) is some(goal)
    and paths.node_count == atlas.stops.size
    and paths.cost_spec(goal) == 0
    and every node in 0..atlas.stops.size {
      if paths.has_path(node) {
        atlas.network.out_edges_are_relaxed(paths, node, atlas.yards)
          and (node == goal or atlas.network.has_valid_last_edge(paths, node, atlas.yards))
      }
    }
}

// The step from a place is along an open road, and what's left is shorter by that road's length.
proof fn step_is_road(atlas: Atlas, paths: graph.ShortestPaths, to: PlaceId, node: Size) {
  require lead_to(atlas, paths, to), node < atlas.stops.size, paths.has_path(node)
  require atlas.stops[node] != to
  claim if paths.last_step(node) is some((next, edge)) {
    next < atlas.stops.size
      and edge < atlas.roads.size
      and paths.has_path(next)
      and joins(atlas.links, atlas.roads[edge], atlas.stops[node], atlas.stops[next])
      and paths.cost_spec(node) == paths.cost_spec(next) + length_of(atlas.links, atlas.roads[edge])
  }
}

// The cost from a place is at most this.
spec fn costs_at_most(atlas: Atlas, paths: graph.ShortestPaths, id: PlaceId, yards: Int) -> Bool {
  atlas.nodes.get(id) is some(node) and paths.cost_spec(node) <= yards
}

// No open road is a shortcut.
proof fn road_is_no_shortcut(
  atlas: Atlas,
  paths: graph.ShortestPaths,
  to: PlaceId,
  road: Size,
  far: PlaceId,
  near: PlaceId,
  yards: Int,
) {
  require lead_to(atlas, paths, to), joins(atlas.links, road, far, near)
  require costs_at_most(atlas, paths, near, yards), yards <= 1 << 56
  claim costs_at_most(atlas, paths, far, yards + length_of(atlas.links, road))
}

// So neither is the rest of a route, from any of its stops.
proof fn rest_is_no_shortcut(
  atlas: Atlas,
  paths: graph.ShortestPaths,
  route: Route,
  from: PlaceId,
  to: PlaceId,
  at: Int,
) {
  require lead_to(atlas, paths, to), is_route(atlas.links, route, from, to)
  require 0 <= at <= route.roads.size
  decreases route.roads.size - at
  claim costs_at_most(
    atlas,
    paths,
    route.stops[at],
    route.roads[at..].sum(road => length_of(atlas.links, road)),
  )

  if at < route.roads.size {
    spec rest = route.roads[at + 1..].sum(road => length_of(atlas.links, road))
    rest_is_no_shortcut(atlas, paths, route, from, to, at + 1)
    road_is_no_shortcut(
      atlas,
      paths,
      to,
      route.roads[at],
      route.stops[at],
      route.stops[at + 1],
      rest,
    )
  }
}

proof fn none_is_shorter(atlas: Atlas, paths: graph.ShortestPaths, from: PlaceId, to: PlaceId) {
  require lead_to(atlas, paths, to)
  claim every other: Route {
    if is_route(atlas.links, other, from, to) { costs_at_most(atlas, paths, from, other.yards) }
  } by {
    rest_is_no_shortcut(atlas, paths, other, from, to, 0)
  }
}

// No road between two places is shorter than a quarter mile.
spec fn are_a_quarter_mile(links: [Link?]) -> Bool {
  every found in links {
    if found is some(link) { link.from == link.to or link.yards >= 440 }
  }
}

// So nor is a route between two places, since one of its roads has to lead somewhere else.
pub proof fn route_is_a_quarter_mile(links: [Link?], found: Route?, from: PlaceId, to: PlaceId) {
  claim if are_a_quarter_mile(links)
      and is_shortest(links, found, from, to)
      and from != to
      and found is some(route) {
    route.yards >= 440
  }
}
