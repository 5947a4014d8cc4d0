// The passages along each road in one book, and the soonest chain of moves between two places when
// ferries keep hours, by road or across country.
part proofs/passages

import ./clock { Hours, runs_in }
import ./county { County }
import ./geometry { ExactPoint, Leg, yards_along, yards_between }
import ./places { Place, PlaceId }
import ./series { BookNumber }
import ./tracks { Track, carries, has_crossing_for, spans, track_of, waters }
import ./travel { Speed }

// Time within a stage is counted in ticks, so that it's exact. A yard takes the same number at any
// speed, and the speed decides how many make a minute.
pub type Tick = Int where 0 <= it

const ticks_per_yard = 600

fn ticks_per_half_minute(speed: Speed) -> Size { 880 * speed }

pub fn tick_at(minute: Size, speed: Speed) -> Tick { 2 * minute * ticks_per_half_minute(speed) }

pub fn nearest_minute(tick: Tick, speed: Speed) -> Size {
  (tick / ticks_per_half_minute(speed) + 1) / 2
}

spec fn is_running(hours: Hours?, tick: Int, speed: Speed) -> Bool {
  if hours is some(kept) { runs_in(kept, tick / (880 * speed)) } else { true }
}

// Returns the first tick, from this one on, at which a ferry with these hours runs.
fn next_running(hours: Hours?, tick: Tick, speed: Speed) -> Tick {
  claim tick <= result and is_running(hours, result, speed)
  claim every later: Tick {
    if tick <= later and is_running(hours, later, speed) { result <= later }
  }

  kept = hours else return tick
  half_minute = tick / ticks_per_half_minute(speed)
  wait = kept.half_minutes_to_wait(half_minute)
  if wait == 0 { tick } else { (half_minute + wait) * ticks_per_half_minute(speed) }
}

// A track as it's taken in one direction. `road` is its position in the county's list, or none for
// a straight line across country. He has to keep the hours `before` as he sets out, and `after` as
// he arrives, since those ferries carry him.
pub data Passage {
  road: Size?,
  from: PlaceId,
  to: PlaceId,
  yards: Size,
  before: Hours?,
  after: Hours?,
}

// The hours that he has to keep if this place is to carry him over. A bridge has none.
spec fn hours_at(place: Place, book: Int) -> Hours? {
  is_ferry = spans(place.details.ferry, book) and not spans(place.details.bridge, book)
  if is_ferry { place.details.ferry_hours } else { none }
}

// Wherever the road meets a river, one of its ends carries him over, and he keeps its hours.
spec fn is_carried(
  from: Place,
  to: Place,
  meetings: [ExactPoint],
  book: Int,
  before: Hours?,
  after: Hours?,
) -> Bool {
  (before is none or before == hours_at(from, book))
    and (after is none or after == hours_at(to, book))
    and every at in meetings {
      has_crossing_for(from, at, book) and before == hours_at(from, book)
        or has_crossing_for(to, at, book) and after == hours_at(to, book)
    }
}

// It goes one way or the other between a road's ends, and is carried over its rivers.
pub spec fn is_along(
  passage: Passage,
  ends: (PlaceId, PlaceId),
  track: Track,
  meetings: [ExactPoint],
  book: Int,
) -> Bool {
  (passage.from, passage.to) == ends
      and is_carried(track.from, track.to, meetings, book, passage.before, passage.after)
    or (passage.to, passage.from) == ends
      and is_carried(track.from, track.to, meetings, book, passage.after, passage.before)
}

// Returns the passages along a road, both ways. It has several if the places at both its ends could
// carry him over one river, and none if it's closed.
pub fn passages_along(
  track: Track,
  meetings: [ExactPoint],
  book: BookNumber,
  road: Size,
  ends: (PlaceId, PlaceId),
) -> List<Passage> {
  claim every passage: Passage {
    result.has(passage)
      == (passage.road == road
        and passage.yards == yards_along(track.line)
        and is_along(passage, ends, track, meetings, book))
  }

  (from, to, yards) = (ends.0, ends.1, yards_along(track.line))
  var passages = List<Passage>()
  choices = hours_at_ends(track, meetings, book)
  for at, (before, after) in choices {
    invariant every passage: Passage {
      passages.has(passage)
        == (passage.road == road
          and passage.yards == yards
          and ((passage.from, passage.to) == ends
              and choices[..at].has((passage.before, passage.after))
            or (passage.to, passage.from) == ends
              and choices[..at].has((passage.after, passage.before))))
    }

    passages.push(Passage { road, from, to, yards, before, after })
    passages.push(Passage { road, from: to, to: from, yards, before: after, after: before })
  }

  passages
}

// Returns each choice of hours to keep, at a road's two ends, that would get him over its rivers.
fn hours_at_ends(track: Track, meetings: [ExactPoint], book: BookNumber) -> List<(Hours?, Hours?)> {
  claim every choice: (Hours?, Hours?) {
    result.has(choice) == is_carried(track.from, track.to, meetings, book, choice.0, choice.1)
  }

  (first, second) = (track.from.hours_in(book), track.to.hours_in(book))
  var choices: List<(Hours?, Hours?)> = [(none, none)]
  if first is not none { choices.push((first, none)) }
  if second is not none { choices.push((none, second)) }
  if first is not none and second is not none { choices.push((first, second)) }
  choices.filter(((before, after)) => meetings.all(at => {
    serves(track.from, at, book, before) or serves(track.to, at, book, after)
  }))
}

fn serves(place: Place, at: ExactPoint, book: BookNumber, kept: Hours?) -> Bool {
  claim result == (has_crossing_for(place, at, book) and kept == hours_at(place, book))

  carries(place, at, book) and place.hours_in(book) == kept
}

// A passage as he takes it. Its times are ticks, and each comes after any wait for the ferry there.
pub data Move { passage: Passage, sets_out: Tick, arrives: Tick }

// He goes no faster than his speed, and each ferry that he takes is running. He may wait anywhere.
pub spec fn is_timely(move: Move, speed: Speed) -> Bool {
  move.sets_out + 600 * move.passage.yards <= move.arrives
    and is_running(move.passage.before, move.sets_out, speed)
    and is_running(move.passage.after, move.arrives, speed)
}

fn Passage.take_at(self, tick: Tick, speed: Speed) -> Move {
  claim result.passage == self and tick <= result.sets_out and is_timely(result, speed)
  claim every other: Move {
    if other.passage == self and tick <= other.sets_out and is_timely(other, speed) {
      result.arrives <= other.arrives
    }
  }

  sets_out = next_running(@before, tick, speed)
  arrives = next_running(@after, sets_out + ticks_per_yard * @yards, speed)
  Move { passage: self, sets_out, arrives }
}

// When he comes to the end of the road, before any wait there.
pub fn Move.reaches(self) -> Tick { @sets_out + ticks_per_yard * @passage.yards }

// The places and the rivers, and the passages that lead from each place by road in one book. The
// shading copies it for every spot, so the copies share what they can.
pub type Network {
  pub readonly book: BookNumber,
  pub readonly places: Map<PlaceId, Frozen<Place>>,
  pub readonly water: Frozen<List<Leg>>,
  exits: Map<PlaceId, List<Passage>>,
}
  claim every from, exits in @exits {
    every passage in exits { passage.from == from }
  }

pub spec fn has_passage(network: Network, passage: Passage) -> Bool {
  network.exits.get(passage.from) is some(exits) and exits.has(passage)
}

pub spec fn can_make(network: Network, move: Move, speed: Speed) -> Bool {
  has_passage(network, move.passage) and is_timely(move, speed)
}

// The moves lead from one place to the other, and none begins before he's there.
pub spec fn is_chain(
  network: Network,
  moves: [Move],
  from: PlaceId,
  to: PlaceId,
  start: Int,
  speed: Speed,
) -> Bool {
  moves.size > 0
    and moves[0].passage.from == from
    and start <= moves[0].sets_out
    and moves[moves.size - 1].passage.to == to
    and (every move in moves { can_make(network, move, speed) })
    and every at in 1..moves.size {
      moves[at - 1].passage.to == moves[at].passage.from
        and moves[at - 1].arrives <= moves[at].sets_out
    }
}

// Returns the passages along one of the county's roads.
fn passages_of(county: County, index: Size, water: [Leg], book: BookNumber) -> List<Passage> {
  claim every passage in result { passage.from == passage.to or passage.yards >= 440 }

  road = county.roads[index]
  track = track_of(county, road)

  // No two places share a spot, so the line has two different ends.
  prove road.from == road.to or track.from.at != track.to.at
  passages_along(track, track.meetings(water), book, index, (road.from, road.to))
}

pub fn Network.new(county: County, book: BookNumber) -> Network {
  // It has each passage along each of the county's roads, and no other.
  claim every passage: Passage {
    if has_passage(result, passage) { passage.road is some(road) and road < county.roads.size }
  }

  claim every index, road in county.roads {
    track = track_of(county, road)
    every passage: Passage {
      if passage.road == index {
        has_passage(result, passage)
          == (passage.yards == yards_along(track.line)
            and is_along(
              passage,
              (road.from, road.to),
              track,
              track.meetings(waters(county)),
              book,
            ))
      }
    }
  }

  // And it has the county's own places and rivers.
  claim result.book == book and result.water.value == waters(county)
  claim every id: PlaceId { result.places.get(id)?.value == county.places.get(id) }
  claim are_quarter_miles(result)

  water = waters(county)
  var network = Network { book, places: Map(), water: Frozen.of(water), exits: Map() }
  for id, place in county.places { network.places[id] = Frozen.of(place) }

  for index in 0..county.roads.size {
    invariant every passage: Passage {
      if has_passage(network, passage) { passage.road is some(road) and road < index }
    }

    invariant every done in 0..index {
      every passage: Passage {
        if passage.road == done {
          has_passage(network, passage) == passages_of(county, done, water, book).has(passage)
        }
      }
    }

    invariant are_quarter_miles(network)

    network.add(passages_of(county, index, water, book))
  }

  network
}

fn Network.add(edit self, passages: [Passage]) {
  claim every passage: Passage {
    has_passage(self, passage) == (has_passage(old self, passage) or passages.has(passage))
  }

  for at, passage in passages {
    invariant every other: Passage {
      has_passage(self, other) == (has_passage(old self, other) or passages[..at].has(other))
    }

    @exits.get_or_insert(passage.from, []).push(passage)
  }
}

// Returns the same network without the roads to one place.
pub fn Network.avoiding(self, id: PlaceId) -> Network {
  var network = copy self
  for _, edit exits in network.exits {
    exits.retain(passage => passage.from != id and passage.to != id)
  }

  network
}

// Returns the network with such a place on another spot, and with the passages that it has there.
pub fn Network.with_place(self, id: PlaceId, moved: Place, passages: [Passage]) -> Network {
  var network = copy self
  network.places[id] = Frozen.of(moved)
  network.add(passages)
  network
}

pub fn Network.straight_track(self, from: PlaceId, to: PlaceId) -> Track {
  claim @places.get(from)?.value == result.from and @places.get(to)?.value == result.to
  claim result.line == [result.from.at, result.to.at]

  Track.straight(@places[from].value, @places[to].value)
}

// The move goes straight from one place to the other, and doesn't begin before he's there. Wherever
// its line meets a river, one of those two places carries him over.
pub spec fn is_straight(
  network: Network,
  move: Move,
  from: PlaceId,
  to: PlaceId,
  start: Int,
  speed: Speed,
) -> Bool {
  track = network.straight_track(from, to)
  Passage { before, after, .. } = move.passage
  network.places.has(from)
    and network.places.has(to)
    and move.passage == Passage {
      road: none,
      from,
      to,
      yards: yards_between(track.from.at, track.to.at),
      before,
      after,
    }
    and is_carried(
      track.from,
      track.to,
      track.meetings(network.water.value),
      network.book,
      before,
      after,
    )
    and start <= move.sets_out
    and is_timely(move, speed)
}

// Returns the soonest move straight across country, or none if a river is in the way. He crosses
// one only where a straight road between the two places would be carried over it.
pub fn Network.straight(self, from: PlaceId, to: PlaceId, start: Tick, speed: Speed) -> Move? {
  claim if result is some(move) { is_straight(self, move, from, to, start, speed) }
  claim every other: Move {
    if is_straight(self, other, from, to, start, speed) {
      result is some(move) and move.arrives <= other.arrives
    }
  }

  // If the line meets no river, nothing stops him or holds him up.
  claim if @straight_track(from, to).meetings(@water.value).size == 0 {
    result is some(move) and move.arrives == start + 600 * move.passage.yards
  }

  track = @straight_track(from, to)
  yards = yards_between(track.from.at, track.to.at)
  moves = hours_at_ends(track, track.meetings(@water.value), @book).map(((before, after)) => {
    Passage { road: none, from, to, yards, before, after }.take_at(start, speed)
  })

  // With no river to cross, he can choose to keep no ferry's hours.
  prove if track.meetings(@water.value).size == 0 {
    any move in moves { move.arrives == start + 600 * yards }
  }

  moves.min_by(move => move.arrives)
}

// Returns the moves that reach another place soonest, or none if no open roads lead there.
pub fn Network.soonest(self, from: PlaceId, to: PlaceId, start: Tick, speed: Speed) -> List<Move>? {
  require from != to
  claim if result is some(moves) { is_chain(self, moves, from, to, start, speed) }
  claim every other: List<Move> {
    if is_chain(self, other, from, to, start, speed) {
      result is some(moves) and moves[moves.size - 1].arrives <= other[other.size - 1].arrives
    }
  }

  found = @search(from, to, start, speed)
  proof none_is_sooner(self, found.times, from, to, start, speed)
  if not found.times.has(to) { return none }

  var moves: List<Move> = [found.last_moves[to]]
  while moves[0].passage.from != from {
    invariant moves.size > 0
      and found.times.get(moves[0].passage.from) is some(tick)
      and is_chain(self, moves, moves[0].passage.from, to, tick, speed)
    invariant found.times.get(to) == moves[moves.size - 1].arrives

    moves.insert(0, found.last_moves[moves[0].passage.from])
  }

  moves
}

// The soonest that he has been found to reach each place, and the move that takes him there.
data Reached { times: Map<PlaceId, Tick>, last_moves: Map<PlaceId, Move> }

// It's Dijkstra's search, which is right because setting out later never gets him anywhere sooner.
fn Network.search(self, from: PlaceId, to: PlaceId, start: Tick, speed: Speed) -> Reached {
  claim lead_back(self, result.times, result.last_moves, from, start, speed)
  claim every id, tick in result.times { is_settled(self, result.times, id, tick, to, speed) }

  var times = Map<PlaceId, Tick>(), last_moves = Map<PlaceId, Move>(), due = Heap<(Tick, PlaceId)>()
  times[from] = start
  due.push((start, from), is_sooner)
  while due.pop(is_sooner) is some((tick, here)) {
    invariant lead_back(self, times, last_moves, from, start, speed)
    invariant every (later, id) in due.items() { is_reached_by(times, id, later) }
    invariant every id, time in times {
      due.items().has((time, id)) or is_settled(self, times, id, time, to, speed)
    }

    if times[here] < tick or times.get(to) is some(best) and best <= tick { continue }
    exits = @exits.get(here) else continue
    for at, passage in exits {
      invariant lead_back(self, times, last_moves, from, start, speed) and times.get(here) == tick
      invariant every (later, id) in due.items() { is_reached_by(times, id, later) }
      invariant every id, time in times {
        id == here or due.items().has((time, id)) or is_settled(self, times, id, time, to, speed)
      }

      invariant every done in exits[..at] { is_no_shortcut(times, done, tick, speed) }

      move = passage.take_at(tick, speed)
      if times.get(passage.to) is some(known) and known <= move.arrives { continue }
      times[passage.to] = move.arrives
      last_moves[passage.to] = move
      due.push((move.arrives, passage.to), is_sooner)
    }
  }

  Reached { times, last_moves }
}

fn is_sooner(a: (Tick, PlaceId), b: (Tick, PlaceId)) -> Bool { a.0 < b.0 }
