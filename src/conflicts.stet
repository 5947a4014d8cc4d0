// Looks for claims that can't all be true on any map, however its places and roads are laid out.
//
// Whatever it finds is certain, even of a map that's drawn to the yard, so the grid is never to
// blame. It doesn't find every such case.
import graph
import ./county { County }
import ./geometry { map_edge, yards_between, yards_per_unit }
import ./journeys { Journey }
import ./places { PlaceId }
import ./relations { Direction, Relation }
import ./series { BookNumber }

// `claims` are positions in the county's list. If `locked` isn't empty, they only conflict while
// those places stay where they are.
pub data Conflict { claims: List<Size>, locked: List<PlaceId> }

type Reason = claim(Size) | lock(PlaceId)

// Something that's known about two places, which are given by their nodes. `amount` is in yards.
data Limit { from: Size, to: Size, amount: Int, reasons: List<Reason> }

// The node of each place that some statement names.
type Nodes = Map<PlaceId, Size>

// A conflict that no unlocking would mend comes first.
pub fn find_conflict(county: County) -> Conflict? {
  among_statements(county) else late_journey(county)
}

// One that's too short would be late wherever its places stood, so no lock is to blame for that.
fn late_journey(county: County) -> Conflict? {
  for index, said in county.claims {
    :journey(journey) = said.says else continue
    var locked = Set.of(journey.places()).keys().filter(id => county.place(id).is_locked)
    if journey.is_too_short(county.speeds) or not is_late_with(county, journey, locked) { continue }

    // Leave out each lock that it would be late without.
    for id in locked.reversed() {
      others = locked.filter(other => other != id)
      if is_late_with(county, journey, others) { locked = others }
    }

    return Conflict { claims: [index], locked }
  }

  none
}

// No road between two locked places is shorter than a straight line. Any other stage could be as
// short as she likes.
fn is_late_with(county: County, journey: Journey, locked: [PlaceId]) -> Bool {
  journey.would_be_late(county.speeds, stage => {
    is_fixed = locked.has(stage.from) and locked.has(stage.to)
    if is_fixed {
      yards_between(county.place(stage.from).at, county.place(stage.to).at)
    } else {
      0
    }
  })
}

fn among_statements(county: County) -> Conflict? {
  var nodes = Nodes()
  for said in county.claims.filter_map(said => said.statement()) {
    for id in [said.subject, said.other] { _ = nodes.get_or_insert(id, nodes.size) }
  }

  locked = nodes.keys().filter(id => county.place(id).is_locked)
  reasons = try (along_roads(county, nodes)
    else on_the_ground(county, nodes, [])
    else on_the_ground(county, nodes, locked))
  Conflict {
    claims: Set.of(reasons.filter_map(reason => if reason is :claim(index) { index } else { none }))
      .keys()
      .sorted(),
    locked: locked.filter(id => reasons.has(:lock(id))),
  }
}

// Within one book, the shortest road between two places is no longer than going round by others.
// Between books it may be, since a bridge may have gone.
fn along_roads(county: County, nodes: Nodes) -> List<Reason>? {
  for book in 1..=county.books.size {
    (most, least) =
      distance_limits(county, nodes, (relation, from) => from == book and relation.uses_roads())
    if shortcut(nodes.size, most, least) is some(reasons) { return reasons }
  }

  none
}

// Places stand on the same spots in every book, and no road is shorter than the crow's flight.
fn on_the_ground(county: County, nodes: Nodes, locked: [PlaceId]) -> List<Reason>? {
  // Locked places stand on the grid, so they're never to blame for a claim that's too short for it.
  (most, _) = distance_limits(
    county,
    nodes,
    (relation, _) => locked.is_empty() or not relation.is_too_short(county.speeds),
  )
  (_, least) = distance_limits(county, nodes, (relation, _) => not relation.uses_roads())
  for axis in [Direction.north, :east, :north_east, :south_east] {
    limits =
      axis_limits(county, nodes, locked, axis) + most.flat_map(limit => along_axis(limit, axis))
    if negative_cycle(nodes.size + 1, limits) is some(reasons) { return reasons }
  }

  var fixed = List<Limit>()
  for at, from in locked {
    for to in locked[..at] {
      amount = yards_between(county.place(from).at, county.place(to).at)
      fixed.push(Limit {
        from: nodes[from],
        to: nodes[to],
        amount,
        reasons: [:lock(from), :lock(to)],
      })
    }
  }

  shortcut(nodes.size, most + fixed, least + fixed)
}

// Returns the most and the least yards that the chosen statements allow. Each is chosen by its
// relation and its book.
fn distance_limits(
  county: County,
  nodes: Nodes,
  is_chosen: fn(Relation, BookNumber) -> Bool,
) -> (List<Limit>, List<Limit>) {
  var most = List<Limit>(), least = List<Limit>()
  for index, entered in county.claims {
    said = entered.statement() else continue
    distance = said.relation.distance else continue
    if not is_chosen(said.relation, entered.book) { continue }

    (fewest, longest) = distance.yard_range(county.speeds)
    limit = Limit {
      from: nodes[said.subject],
      to: nodes[said.other],
      amount: fewest,
      reasons: [:claim(index)],
    }

    if longest is some(amount) and amount < across_the_map { most.push(Limit { ..limit, amount }) }
    least.push(limit)
  }

  (most, least)
}

// No two places are this many yards apart, so a looser limit is of no use here.
const across_the_map = 3 * map_edge * yards_per_unit

// Finds two places that have to be further apart than a chain of other limits allows.
fn shortcut(node_count: Size, most: [Limit], least: [Limit]) -> List<Reason>? {
  network =
    graph.Network.undirected(node_count, edges(most)) else panic("each limit joins two nodes")
  costs = most.map(limit => u32(limit.amount))
  var paths = Map<Size, graph.ShortestPaths>()
  for limit in least {
    if not paths.has(limit.from) {
      // allow(slow-guard): it checks just the one starting node.
      paths[limit.from] = network.shortest_paths([limit.from], costs)
    }

    if paths[limit.from].path(limit.to) is some(path) and path.cost < limit.amount {
      return limit.reasons + path.edges.flat_map(edge => most[edge].reasons)
    }
  }

  none
}

// Along an axis, a point is at `x * axis.x + y * axis.y`, and a limit says how much further along
// `to` may be than `from`. The last node is the middle of the map, to which locked places are tied.
fn axis_limits(county: County, nodes: Nodes, locked: [PlaceId], axis: Direction) -> List<Limit> {
  var limits = List<Limit>()
  for index, entered in county.claims {
    said = entered.statement() else continue
    direction = said.relation.direction else continue
    agreement = direction.x * axis.x + direction.y * axis.y
    if agreement == 0 { continue }

    (ahead, behind) = if agreement > 0 {
      (said.subject, said.other)
    } else {
      (said.other, said.subject)
    }

    is_parallel = direction.x * axis.y == direction.y * axis.x
    lead = if is_parallel { least_lead(said.relation, county, axis) } else { 1 }
    limits.push(Limit {
      from: nodes[ahead],
      to: nodes[behind],
      amount: -lead,
      reasons: [:claim(index)],
    })
  }

  for id in locked {
    at = county.place(id).at
    position = (at.x * axis.x + at.y * axis.y) * yards_per_unit
    limits.push(Limit { from: nodes.size, to: nodes[id], amount: position, reasons: [:lock(id)] })
    limits.push(Limit { from: nodes[id], to: nodes.size, amount: -position, reasons: [:lock(id)] })
  }

  limits
}

// Somewhere ten miles north may be 45 degrees off, but that's still seven miles further north.
fn least_lead(relation: Relation, county: County, axis: Direction) -> Int {
  distance = relation.distance else return 1
  if distance.measure.uses_roads() { return 1 }

  // The true distance may be up to a yard less than the rounded one.
  yards = max(distance.yard_range(county.speeds).0 - 1, 0)
  max((yards * yards * squared_length(axis) / 2).isqrt(), 1)
}

// Two places that are close are close along any axis.
fn along_axis(most: Limit, axis: Direction) -> List<Limit> {
  amount = (most.amount * most.amount * squared_length(axis)).isqrt()
  [Limit { ..most, amount }, Limit { ..most, from: most.to, to: most.from, amount }]
}

fn squared_length(axis: Direction) -> Int { axis.x * axis.x + axis.y * axis.y }

// Finds a ring of limits that would put a place behind itself.
fn negative_cycle(node_count: Size, limits: [Limit]) -> List<Reason>? {
  network =
    graph.Network.from_edges(node_count, edges(limits)) else panic("each limit joins two nodes")
  starts = List.filled_by(node_count, node => Int(node))
  _ = network.bellman_ford(starts, limits.map(limit => i32(limit.amount))) catch cycle {
    return cycle.edges.flat_map(edge => limits[edge].reasons)
  }

  none
}

fn edges(limits: [Limit]) -> List<(Int, Int)> {
  limits.map(limit => (Int(limit.from), Int(limit.to)))
}
