// The ways along each road in one book, and the soonest way between two places when ferries keep
// hours.
import ./clock { Hours }
import ./county { County }
import ./geometry { Point, yards_along }
import ./places { Place, PlaceId }
import ./routes { Way, carries, waters, way_of }
import ./series { BookNumber }
import ./travel { Speed }

// Time within a stage is counted in ticks, so that it's exact. A yard takes this many at any speed,
// and the speed decides how many make a minute.
const ticks_per_yard = 600

fn ticks_per_half_minute(speed: Speed) -> Size { 880 * speed }

pub fn tick_at(minute: Size, speed: Speed) -> Int { 2 * minute * ticks_per_half_minute(speed) }

pub fn nearest_minute(tick: Int, speed: Speed) -> Size {
  (tick / ticks_per_half_minute(speed) + 1) / 2
}

// Returns the first tick, from this one on, at which a ferry with these hours runs.
fn next_running(hours: Hours?, tick: Int, speed: Speed) -> Int {
  kept = hours else return tick
  half_minute = tick / ticks_per_half_minute(speed)
  wait = kept.half_minutes_to_wait(half_minute)
  if wait == 0 { tick } else { (half_minute + wait) * ticks_per_half_minute(speed) }
}

// A way to take a road in one direction. `road` is its position in the county's list. He has to
// keep the hours `before` as he sets out, and `after` as he arrives, since those ferries carry him.
pub data Passage {
  road: Size,
  from: PlaceId,
  to: PlaceId,
  yards: Size,
  before: Hours?,
  after: Hours?,
}

// Returns the passages along a road, both ways. It has several if the places at both its ends could
// carry him over one river, and none if it's closed.
pub fn passages_along(
  way: Way,
  meetings: [Point],
  book: BookNumber,
  road: Size,
  ends: (PlaceId, PlaceId),
) -> List<Passage> {
  (from, to, yards) = (ends.0, ends.1, yards_along(way.line))
  hours_to_keep(way.from, book).flat_map(before => hours_to_keep(way.to, book).flat_map(after => {
    is_open = meetings.all(at => {
      serves(way.from, at, book, before) or serves(way.to, at, book, after)
    })

    if not is_open { return List<Passage>() }
    [
      Passage { road, from, to, yards, before, after },
      Passage { road, from: to, to: from, yards, before: after, after: before },
    ]
  }))
}

fn hours_to_keep(place: Place, book: BookNumber) -> List<Hours?> {
  if place.hours_in(book) is some(hours) { [none, hours] } else { [none] }
}

fn serves(place: Place, at: Point, book: BookNumber, kept: Hours?) -> Bool {
  carries(place, at, book) and place.hours_in(book) == kept
}

// A passage as he takes it. Its times are ticks, and each comes after any wait for the ferry there.
pub data Move { passage: Passage, sets_out: Int, arrives: Int }

fn Passage.take_at(self, tick: Int, speed: Speed) -> Move {
  sets_out = next_running(@before, tick, speed)
  arrives = next_running(@after, sets_out + ticks_per_yard * @yards, speed)
  Move { passage: self, sets_out, arrives }
}

// When he comes to the end of the road, before any wait there.
pub fn Move.reaches(self) -> Int { @sets_out + ticks_per_yard * @passage.yards }

// Where each place stands, and the passages that lead from it in one book.
pub type Network { pub readonly spots: Map<PlaceId, Point>, exits: Map<PlaceId, List<Passage>> }

pub fn Network.new(county: County, book: BookNumber) -> Network {
  var network = Network { spots: Map(), exits: Map() }
  for id, place in county.places { network.spots[id] = place.at }

  water = waters(county)
  for index, road in county.roads {
    way = way_of(county, road)
    network.add(passages_along(way, way.meetings(water), book, index, (road.from, road.to)))
  }

  network
}

fn Network.add(edit self, passages: [Passage]) {
  for passage in passages { @exits.get_or_insert(passage.from, []).push(passage) }
}

// Returns the same network without the roads to one place.
pub fn Network.avoiding(self, id: PlaceId) -> Network {
  var network = copy self
  for _, edit exits in network.exits {
    exits.retain(passage => passage.from != id and passage.to != id)
  }

  network
}

// Returns the network with such a place on another spot, and with the passages that it has there.
pub fn Network.with_place(self, id: PlaceId, spot: Point, passages: [Passage]) -> Network {
  var network = copy self
  network.spots[id] = spot
  network.add(passages)
  network
}

// Returns the moves that reach another place soonest, or none if no open roads lead there.
//
// It's Dijkstra's search, which is right because setting out later never gets him anywhere sooner.
pub fn Network.soonest(self, from: PlaceId, to: PlaceId, start: Int, speed: Speed) -> List<Move>? {
  var times = Map<PlaceId, Int>(), last_moves = Map<PlaceId, Move>(), due = Heap<(Int, PlaceId)>()
  times[from] = start
  due.push((start, from), is_sooner)
  while due.pop(is_sooner) is some((tick, here)) {
    if times[here] < tick or times.get(to) is some(best) and best <= tick { continue }
    for passage in @exits.get(here) else continue {
      move = passage.take_at(tick, speed)
      if times.get(passage.to) is some(known) and known <= move.arrives { continue }
      times[passage.to] = move.arrives
      last_moves[passage.to] = move
      due.push((move.arrives, passage.to), is_sooner)
    }
  }

  if not times.has(to) { return none }

  var moves = List<Move>(), here = to
  while here != from {
    moves.insert(0, last_moves[here])
    here = moves[0].passage.from
  }

  moves
}

fn is_sooner(a: (Int, PlaceId), b: (Int, PlaceId)) -> Bool { a.0 < b.0 }
