// Choosing where a bridge or a ferry goes, and leading the roads to it.
import ./county { County, Road, max_bends }
import ./geometry {
  ExactPoint, Leg, Point, crosses, gap_to_line, legs, meeting_point, point_at, squared_distance,
  yards_along, yards_per_mile,
}
import ./places { PlaceId }
import ./series { BookNumber }
import ./tracks { Track, is_beside, is_open, is_within_reach, track_of, waters }

// Returns the points that are marked ✕ in a book.
pub fn fords_in(county: County, book: BookNumber) -> List<Point> {
  water = waters(county)
  county.roads.flat_map(road => track_of(county, road).fords(water, book)).map(at => at.rounded)
}

// Returns the nearest point, no further than `radius`, where a road meets a river. If there's none,
// any point on a river will do.
pub fn site_near(county: County, cursor: Point, radius: F64) -> Point? {
  water = waters(county)
  meetings = county.roads.flat_map(road => track_of(county, road).meetings(water))
  nearest(meetings.map(at => at.rounded), cursor, radius)
    else nearest(water.map(leg => leg.nearest(cursor)), cursor, radius)
}

fn nearest(points: [Point], to: Point, radius: F64) -> Point? {
  near = points.filter(point => F64(squared_distance(point, to)) <= radius * radius)
  near.min_by(point => squared_distance(point, to))
}

// Returns the place that's close enough to a site to have its bridge, so that no new one is needed.
pub fn place_beside(county: County, site: Point) -> PlaceId? {
  near = county.places.keys().filter(id => is_beside(county.place(id).at, site))
  near.min_by(id => squared_distance(county.place(id).at, site))
}

// Makes each road that fords a river beside this place call at it, unless that would close the road
// in a book where it's open now.
pub fn gather_roads(edit county: County, id: PlaceId) {
  water = waters(county)
  for index in 0..county.roads.size {
    road = copy county.roads[index]
    if road.ends_at(id) or not needs_crossing(county, road, id, water) { continue }

    pieces = led_in(county, road, id, water)
    closes = books(county).any(book => {
      is_open(county, road, water, book)
        and pieces.any(piece => not is_open(county, piece, water, book))
    })

    if closes { continue }
    county.replace_road(index, pieces[0])
    for piece in pieces[1..] { county.add_road(piece) }
  }
}

// Whether a road that ends at this place, or fords the river beside it, is cut in a book that has
// its bridge or ferry.
pub fn has_cut_road(county: County, id: PlaceId) -> Bool {
  (water, place) = (waters(county), county.place(id))
  served = books(county).filter(book => place.crossing_in(book) is not none)
  county.roads.any(road => {
    fords = served.flat_map(book => track_of(county, road).fords(water, book))
    fords.any(at => road.ends_at(id) or is_within_reach(place.at, at))
  })
}

fn books(county: County) -> List<BookNumber> { List.filled_by(county.books.size, at => at + 1) }

fn needs_crossing(county: County, road: Road, id: PlaceId, water: [Leg]) -> Bool {
  (track, place) = (track_of(county, road), county.place(id))
  served = books(county).filter(book => place.crossing_in(book) is not none)
  track.meetings(water).filter(at => is_within_reach(place.at, at)).any(at => {
    not track.is_ever_carried_over(at) or served.any(book => not track.is_carried_over(at, book))
  })
}

// Cuts a road into pieces that end at the crossings it uses. That shifts it a little, since places
// stand on the grid, so it may now meet the river out of reach, or clip a bend. If so, it's
// steered.
fn led_in(county: County, road: Road, id: PlaceId, water: [Leg]) -> List<Road> {
  (track, site) = (track_of(county, road), county.place(id).at)
  var pieces = split(county, road, joints(county, road, id, water))
  lines = pieces.map(piece => county.line_of(piece))
  for index, edit piece in pieces {
    // A ✕ that the new crossing can't reach stays, on the piece that passes nearest. One at another
    // book's crossing may be on any piece.
    kept = track.meetings(water).filter(at => not is_within_reach(site, at)).filter(at => {
      track.is_ever_carried_over(at)
        or lines.find_min_by(line => gap_to_line(line, at.rounded)) == index
    })

    allowed = books(county).map(book => count_cuts(track, kept, book))

    // Each end has its turn, which leaves the piece the right way round.
    banks = Banks { water, site, allowed }
    for _ in 0..2 {
      added = banks.approach(track_of(county, piece))
      if piece.bends.size + added.size <= max_bends { piece.bends.extend(added) }
      piece = piece.reversed()
    }
  }

  pieces
}

// A place where one piece of a road ends or the next begins, after this many of the road's bends.
data Joint { id: PlaceId, after: Size }

// Besides the new crossing, a road may double back to use the one at either of its ends.
fn joints(county: County, road: Road, id: PlaceId, water: [Leg]) -> List<Joint> {
  crossings = [id, road.from, road.to].filter(stop => county.place(stop).details.has_crossing())
  var found: List<Joint> = [Joint { id: road.from, after: 0 }]
  for after, leg in legs(county.line_of(road)) {
    meetings = water.filter_map(river => meeting_point(leg, river))
    for at in meetings.sorted_by(at => squared_distance(leg.from, at.rounded)) {
      stop = crossings.first_where(stop => is_within_reach(county.place(stop).at, at)) else continue
      found.push(Joint { id: stop, after })
    }
  }

  found.dedup_by(joint => joint.id)
  if found.last()?.id == road.to { _ = found.pop() }
  found + [Joint { id: road.to, after: road.bends.size }]
}

fn split(county: County, road: Road, stops: [Joint]) -> List<Road> {
  List.filled_by(stops.size - 1, at => {
    (from, to) = (stops[at], stops[at + 1])
    ends = [county.place(from.id).at, county.place(to.id).at]
    bends = road.bends[from.after..to.after].filter(bend => not ends.has(bend))
    Road { from: from.id, to: to.id, bends }
  })
}

// The rivers, the site of the new crossing, and how many ✕ marks a piece may keep in each book.
data Banks { water: [Leg], site: Point, allowed: List<Int> }

// Counts a track's ✕ marks. Those at another book's crossing count as one, since they go together.
fn count_cuts(track: Track, meetings: [ExactPoint], book: BookNumber) -> Int {
  cuts = meetings.filter(at => not track.is_carried_over(at, book))
  unbridged = cuts.count(at => not track.is_ever_carried_over(at))
  if unbridged < cuts.size { unbridged + 1 } else { unbridged }
}

// The same, as if the new crossing were in every book.
fn Banks.cuts(self, track: Track, meetings: [ExactPoint], book: BookNumber) -> Int {
  ends_at_site = track.from.at == @site or track.to.at == @site
  count_cuts(track, meetings.filter(at => not (ends_at_site and is_within_reach(@site, at))), book)
}

// `room` has the most cuts for each book.
fn Banks.has_room(self, track: Track, meetings: [ExactPoint], room: [Int]) -> Bool {
  every at, most in room { @cuts(track, meetings, at + 1) <= most }
}

// How far from its line a road may be steered, in the map's units.
const leeway = 4

// In yards. Any more would be a different road, such as one that goes round the river's end.
const longest_detour = yards_per_mile

// Returns the shortest bends that rid a track's last leg of its new cuts, if it has any and there
// are such bends. The first is near some water that it meets, and the second is near its end. It
// doesn't try to be rid of an old cut, since going round that would change the road that she drew.
fn Banks.approach(self, track: Track) -> List<Point> {
  (start, end) = (track.line[track.line.size - 2], track.to.at)
  last_leg = Leg { from: start, to: end }
  met = @water.filter_map(river => meeting_point(last_leg, river))
  room = List.filled_by(@allowed.size, at => {
    on_other_legs = @cuts(track, track.meetings(@water), at + 1) - @cuts(track, met, at + 1)
    max(@allowed[at] - on_other_legs, 0)
  })

  if @has_room(track, met, room) { return [] }

  river_bends = @water
    .filter(river => crosses(last_leg, river))
    .flat_map(river => [river.from, river.to].filter(bend => last_leg.gap(bend) <= F64(leeway / 2)))
  hazards = met.map(at => at.rounded) + river_bends
  var best = List<Point>(), least = yards_along([start, end]) + longest_detour
  for first in Set.of([start] + hazards.flat_map(at => around(at, leeway / 2))) {
    for second in around(end, leeway) {
      line: List<Point> = [start, first, second, end]
      yards = yards_along(line)
      if yards < least and @has_room(track, Track { ..track, line }.meetings(@water), room) {
        (best, least) = ([first, second], yards)
      }
    }
  }

  best.dedup()
  best.filter(at => at != start and at != end)
}

// Returns the points of the map in a square around one.
fn around(middle: Point, reach: Int) -> List<Point> {
  var points = List<Point>()
  for x in middle.x - reach..=middle.x + reach {
    for y in middle.y - reach..=middle.y + reach { points.push(point_at(x, y) else continue) }
  }

  points
}
