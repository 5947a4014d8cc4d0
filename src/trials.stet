// Tries one place on many spots, without checking the whole county for each.
//
// The shortest route from a place leaves by one of its own roads and never comes back. So the
// distances onward from its neighbors are found once, and only its own roads are measured again.
// A journey's later stages depend on the clock, so its timetable is worked out afresh for each
// spot.
import ./checks { Evidence }
import ./claims { Statement }
import ./county { County }
import ./geometry { Leg, Point, yards_along, yards_between }
import ./journeys { Journey }
import ./passages { Network, Passage, passages_along }
import ./places { Place, PlaceId }
import ./relations { Facts }
import ./routes { Atlas }
import ./series { BookNumber }
import ./timetables { Timetable }
import ./tracks { Track, waters }
import ./travel { Speeds }

// One of the place's roads, with its position in the county's list, and its bends in order from
// that place.
data Spoke { road: Size, neighbor_id: PlaceId, neighbor: Place, bends: List<Point> }

// One of the place's claims. For a statement, `far_end` is where its other place is, and `onward`
// has the yards by road from each spoke's neighbor to there.
type Question =
  | statement(Statement, BookNumber, far_end: Point, onward: List<Size?>)
  | journey(Journey, BookNumber)

pub type Trial {
  id: PlaceId,
  place: Place,
  spokes: List<Spoke>,
  questions: List<Question>,
  // The other places' roads, in each book that has one of its journeys.
  networks: Map<BookNumber, Network>,
  water: List<Leg>,
  speeds: Speeds,
  taken: Set<Point>,
}

pub fn Trial.new(county: County, id: PlaceId) -> Trial {
  var spokes = List<Spoke>()
  for index, road in county.roads {
    if not road.ends_at(id) or road.from == road.to { continue }
    outward = if road.from == id { copy road } else { road.reversed() }
    neighbor = county.place(outward.to)
    spokes.push(Spoke { road: index, neighbor_id: outward.to, neighbor, bends: outward.bends })
  }

  var atlases = Map<Int, Atlas>(), networks = Map<BookNumber, Network>()
  var questions = List<Question>()
  for said in county.claims.filter(said => said.names(id)) {
    book = said.book
    match said.says {
      :statement(statement) => {
        far_id = if statement.subject == id { statement.other } else { statement.subject }
        var onward = List<Size?>()
        if statement.relation.uses_roads() {
          atlas = atlases.get_or_insert_by(book, () => Atlas(county, book).avoiding(id))
          yards = atlas.yards_from(far_id)
          onward = spokes.map(spoke => yards.get(spoke.neighbor_id))
        }

        questions.push(:statement(statement, book, county.place(far_id).at, onward))
      }
      :journey(journey) => {
        if not networks.has(book) { networks[book] = Network(county, book).avoiding(id) }
        questions.push(:journey(journey, book))
      }
    }
  }

  others = county.places.filter_map((other, place) => if other == id { none } else { place.at })
  Trial {
    id,
    place: county.place(id),
    spokes,
    questions,
    networks,
    water: waters(county),
    speeds: county.speeds,
    taken: Set.of(others),
  }
}

pub fn Trial.is_taken(self, spot: Point) -> Bool { @taken.has(spot) }

// Calls `visit` with what the map would say of each of the place's claims, if it stood on `spot`.
pub fn Trial.each_claim(self, spot: Point, visit: fn(Evidence)) {
  @each_claim_while(spot, evidence => {
    visit(evidence)
    true
  })
}

// The same, but it stops when `visit` returns false.
fn Trial.each_claim_while(self, spot: Point, visit: fn(Evidence) -> Bool) {
  moved = Place { ..@place, at: spot }
  tracks = @spokes.map(spoke => Track {
    from: moved,
    to: spoke.neighbor,
    line: [spot] + spoke.bends + [spoke.neighbor.at],
  })

  lengths = tracks.map(track => yards_along(track.line))
  meetings = tracks.map(track => track.meetings(@water))

  for question in @questions {
    evidence: Evidence = match question {
      :statement(statement, book, far_end, onward) => {
        var road_yards: Size? = none
        for at, rest in onward {
          total = lengths[at] + (rest else continue)
          is_open = meetings[at].all(meeting => tracks[at].is_carried_over(meeting, book))
          if is_open { road_yards = min(total, road_yards else total) }
        }

        (subject, other) = if statement.subject == @id { (spot, far_end) } else { (far_end, spot) }
        :measured(statement.relation, Facts { subject, other, road_yards })
      }
      :journey(journey, book) => {
        var own = List<Passage>()
        for at, spoke in @spokes {
          own.append(
            passages_along(tracks[at], meetings[at], book, spoke.road, (@id, spoke.neighbor_id))
          )
        }

        :timed(Timetable(journey, @networks[book].with_place(@id, moved, own), @speeds))
      }
    }

    if not visit(evidence) { return }
  }
}

// `needs_road` is for a spot where a claim has no open road, but a straight one would do.
pub type Fit = fits | needs_road | breaks

pub fn Trial.fit(self, spot: Point) -> Fit {
  if @is_taken(spot) { return :breaks }

  var fit = Fit.fits
  @each_claim_while(spot, evidence => {
    if not evidence.holds(@speeds) {
      fit = if holds_with_straight_roads(evidence, @speeds) { :needs_road } else { :breaks }
    }

    fit is not :breaks
  })

  fit
}

fn holds_with_straight_roads(evidence: Evidence, speeds: Speeds) -> Bool {
  match evidence {
    :measured(relation, facts) => {
      road_yards = facts.road_yards else yards_between(facts.subject, facts.other)
      relation.holds(Facts { ..facts, road_yards }, speeds)
    }
    :timed(timetable) =>
      timetable.is_on_time() and timetable.cut_stages().all(stage => not stage.is_across_country)
  }
}
