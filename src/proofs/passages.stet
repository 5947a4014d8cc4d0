// Why the search finds the soonest chain of moves.
part of passages

spec fn is_reached_by(times: Map<PlaceId, Tick>, id: PlaceId, tick: Int) -> Bool {
  times.get(id) is some(known) and known <= tick
}

// Each place but the first is reached by a move that can be made, from a place that's reached in
// time for it.
spec fn lead_back(
  network: Network,
  times: Map<PlaceId, Tick>,
  last_moves: Map<PlaceId, Move>,
  from: PlaceId,
  start: Tick,
  speed: Speed,
) -> Bool {
  times.get(from) == start and every id, tick in times {
    start <= tick
      and (id == from
        or last_moves.get(id) is some(move)
          and move.passage.to == id
          and move.arrives == tick
          and can_make(network, move, speed)
          and is_reached_by(times, move.passage.from, move.sets_out))
  }
}

// Taking the passage, at this tick or later, gets him there no sooner than has been found.
spec fn is_no_shortcut(
  times: Map<PlaceId, Tick>,
  passage: Passage,
  tick: Int,
  speed: Speed,
) -> Bool {
  every move: Move {
    if move.passage == passage and tick <= move.sets_out and is_timely(move, speed) {
      is_reached_by(times, passage.to, move.arrives)
    }
  }
}

// Going on from a place at this tick can't get him to the goal any sooner.
spec fn is_settled(
  network: Network,
  times: Map<PlaceId, Tick>,
  id: PlaceId,
  tick: Int,
  goal: PlaceId,
  speed: Speed,
) -> Bool {
  is_reached_by(times, goal, tick)
    or if network.exits.get(id) is some(exits) {
      every passage in exits { is_no_shortcut(times, passage, tick, speed) }
    } else {
      true
    }
}

// By the end of each move of any chain, the search has reached its place, or else the goal.
proof fn keeps_up(
  network: Network,
  times: Map<PlaceId, Tick>,
  moves: [Move],
  from: PlaceId,
  to: PlaceId,
  start: Tick,
  speed: Speed,
  at: Int,
) {
  require times.get(from) == start,
    is_chain(network, moves, from, to, start, speed),
    0 <= at < moves.size
  require every id, tick in times { is_settled(network, times, id, tick, to, speed) }
  decreases at
  claim is_reached_by(times, moves[at].passage.to, moves[at].arrives)
    or is_reached_by(times, to, moves[at].arrives)

  if at > 0 {
    keeps_up(network, times, moves, from, to, start, speed, at - 1)
  }
}

proof fn none_is_sooner(
  network: Network,
  times: Map<PlaceId, Tick>,
  from: PlaceId,
  to: PlaceId,
  start: Tick,
  speed: Speed,
) {
  require times.get(from) == start
  require every id, tick in times { is_settled(network, times, id, tick, to, speed) }
  claim every other: List<Move> {
    if is_chain(network, other, from, to, start, speed) {
      is_reached_by(times, to, other[other.size - 1].arrives)
    }
  } by {
    keeps_up(network, times, other, from, to, start, speed, other.size - 1)
  }
}

// No passage between two places is shorter than a quarter mile, and no two share a spot.
pub spec fn are_quarter_miles(network: Network) -> Bool {
  (every passage: Passage {
    if has_passage(network, passage) { passage.from == passage.to or passage.yards >= 440 }
  })
    and every id, place in network.places {
      every other_id, other in network.places { id == other_id or place.at != other.at }
    }
}

// So any chain that has led somewhere else has taken as long as a quarter mile does.
pub proof fn chain_is_a_quarter_mile(
  network: Network,
  moves: [Move],
  from: PlaceId,
  to: PlaceId,
  start: Int,
  speed: Speed,
  at: Int,
) {
  require are_quarter_miles(network),
    is_chain(network, moves, from, to, start, speed),
    0 <= at < moves.size
  decreases at
  claim start + (if moves[at].passage.to == from { 0 } else { 600 * 440 }) <= moves[at].arrives

  if at > 0 {
    chain_is_a_quarter_mile(network, moves, from, to, start, speed, at - 1)
  }
}

// A bridge is always there, and a ferry that has hours has to be running.
spec fn can_cross(place: Place, at: ExactPoint, book: Int, tick: Int, speed: Speed) -> Bool {
  has_crossing_for(place, at, book)
    and (spans(place.details.bridge, book) or is_running(place.details.ferry_hours, tick, speed))
}

// There's a passage just when he can cross every river by a bridge, or by a ferry that's running
// while he's at its place. `ticks` are when he's at each end of the road.
pub proof fn passages_are_lawful(
  from: Place,
  to: Place,
  meetings: [ExactPoint],
  book: Int,
  ticks: (Int, Int),
  speed: Speed,
) {
  claim (every at in meetings {
    can_cross(from, at, book, ticks.0, speed) or can_cross(to, at, book, ticks.1, speed)
  })
    == any before: Hours? {
      any after: Hours? {
        is_carried(from, to, meetings, book, before, after)
          and is_running(before, ticks.0, speed)
          and is_running(after, ticks.1, speed)
      }
    }

  first = if is_running(hours_at(from, book), ticks.0, speed) { hours_at(from, book) } else { none }
  second = if is_running(hours_at(to, book), ticks.1, speed) { hours_at(to, book) } else { none }
  prove is_running(first, ticks.0, speed) and is_running(second, ticks.1, speed)
  prove is_carried(from, to, meetings, book, first, second) == every at in meetings {
    can_cross(from, at, book, ticks.0, speed) or can_cross(to, at, book, ticks.1, speed)
  }
}
