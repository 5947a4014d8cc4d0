// Which roads a river closes in a book, and which straight lines across country.
part proofs/tracks

import ./county { County, Road }
import ./geometry { ExactPoint, Leg, Point, legs, meeting_point, squared_distance }
import ./places { Place }
import ./series { BookNumber }

// A bridge or a ferry carries its own roads over any water within half a mile of it.
pub const crossing_reach = 2

// Water that's a little further counts too, if its nearest spot on the grid is within reach. That's
// where its ✕ is drawn, and `b` gives the bridge to a place that's beside the ✕, so such a place
// has to reach it. Reach was also once measured only to that spot, and a road that was open in a
// county of that time has to stay open.
pub fn is_within_reach(place: Point, water: ExactPoint) -> Bool {
  claim result == reaches(place, water)

  // That's never further than 0.64 miles.
  claim if result { is_within(place, water, 64) } by { rounding_adds_little(place, water) }

  // These are multiplied by the scale, so that they're exact. That can be tens of millions, and the
  // water can be thousands of steps away, so their squares wouldn't fit in an Int.
  (east, north) = (i128(water.x - place.x * water.scale), i128(water.y - place.y * water.scale))
  reach = i128(crossing_reach * water.scale)
  east * east + north * north <= reach * reach or is_beside(place, water.rounded)
}

pub fn is_beside(place: Point, spot: Point) -> Bool {
  squared_distance(place, spot) <= crossing_reach * crossing_reach
}

// The water is no more than half a mile away, or else its nearest spot on the grid is.
spec fn reaches(place: Point, water: ExactPoint) -> Bool {
  (east, north) = (water.rounded.x - place.x, water.rounded.y - place.y)
  is_within(place, water, 50) or east * east + north * north <= 4
}

// It's no more than this many hundredths of a mile away. A step of the grid is 25 of them.
spec fn is_within(place: Point, water: ExactPoint, hundredths: Int) -> Bool {
  (east, north) = (water.x - place.x * water.scale, water.y - place.y * water.scale)
  25 * 25 * (east * east + north * north) <= hundredths * hundredths * (water.scale * water.scale)
}

// The line of one road, or of one stage across country, with the places at its ends. They may be
// somewhere that they're only being tried.
pub data Track { from: read Place, to: read Place, line: List<Point> }

pub fn track_of(county: County, road: Road) -> Track {
  claim county.places.get(road.from) == result.from and county.places.get(road.to) == result.to
  claim result.line == [result.from.at] + road.bends + [result.to.at]

  Track { from: county.place(road.from), to: county.place(road.to), line: county.line_of(road) }
}

pub fn Track.straight(from: Place, to: Place) -> Track {
  Track { from, to, line: [from.at, to.at] }
}

pub fn waters(county: County) -> List<Leg> {
  // It has every leg of every river, and nothing else.
  claim every river in county.rivers {
    every leg in legs(river.line) { result.has(leg) }
  }

  claim every leg in result {
    any river in county.rivers { legs(river.line).has(leg) }
  }

  county.rivers.flat_map(river => legs(river.line))
}

// Returns each point at which the road crosses a river.
pub fn Track.meetings(self, water: [Leg]) -> List<ExactPoint> {
  claim every leg in legs(@line) {
    every river in water {
      if meeting_point(leg, river) is some(at) { result.has(at) }
    }
  }

  claim every at in result {
    any leg in legs(@line) {
      any river in water { meeting_point(leg, river) == at }
    }
  }

  legs(@line).flat_map(leg => meetings_along(leg, water))
}

fn meetings_along(leg: Leg, water: [Leg]) -> List<ExactPoint> {
  claim every river in water {
    if meeting_point(leg, river) is some(at) { result.has(at) }
  }

  claim every at in result {
    any river in water { meeting_point(leg, river) == at }
  }

  water.filter_map(river => meeting_point(leg, river))
}

// Returns the meetings that have no bridge or ferry in this book.
pub fn Track.fords(self, water: [Leg], book: BookNumber) -> List<ExactPoint> {
  @meetings(water).filter(at => not @is_carried_over(at, book))
}

pub fn Track.is_carried_over(self, at: ExactPoint, book: BookNumber) -> Bool {
  carries(@from, at, book) or carries(@to, at, book)
}

pub fn Track.is_ever_carried_over(self, at: ExactPoint) -> Bool {
  @from.details.has_crossing() and is_within_reach(@from.at, at)
    or @to.details.has_crossing() and is_within_reach(@to.at, at)
}

pub fn carries(place: Place, at: ExactPoint, book: BookNumber) -> Bool {
  place.crossing_in(book) is not none and is_within_reach(place.at, at)
}

// There's a bridge or a ferry in this book, and the water is within its reach.
pub spec fn has_crossing_for(place: Place, at: ExactPoint, book: Int) -> Bool {
  reaches(place.at, at) and (spans(place.details.bridge, book) or spans(place.details.ferry, book))
}

pub spec fn spans(books: [series.BookRun], book: Int) -> Bool {
  any run in books {
    run.first <= book and (run.last is none or run.last is some(last) and book <= last)
  }
}

pub fn Track.is_open(self, water: [Leg], book: BookNumber) -> Bool {
  // A road is open just when every river that it meets has a bridge or a ferry there in that book.
  claim result == every leg in legs(@line) {
    every river in water {
      if meeting_point(leg, river) is some(at) {
        has_crossing_for(@from, at, book) or has_crossing_for(@to, at, book)
      }
    }
  }

  legs(@line).all(leg => water.all(river => match meeting_point(leg, river) {
    some(at) => @is_carried_over(at, book)
    none => true
  }))
}

pub fn is_open(county: County, road: Road, water: [Leg], book: BookNumber) -> Bool {
  // The bridge or the ferry is at one of this road's own two places.
  claim result == every leg in legs(county.line_of(road)) {
    every river in water {
      if meeting_point(leg, river) is some(at) {
        has_crossing_for(county.place(road.from), at, book)
          or has_crossing_for(county.place(road.to), at, book)
      }
    }
  }

  track_of(county, road).is_open(water, book)
}
