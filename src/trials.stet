// Tries one place on many spots, without checking the whole county for each.
//
// The shortest route from a place leaves by one of its own roads and never comes back. So the
// distances onward from its neighbors are found once, and only its own roads are measured again.
import ./claims { Claim }
import ./county { County }
import ./geometry { Leg, Point, yards_along, yards_between }
import ./places { Place, PlaceId }
import ./relations { Facts }
import ./routes { Atlas, Way, waters }
import ./travel { Speeds }

// One of the place's roads, with its bends in order from that place.
data Link { neighbor_id: PlaceId, neighbor: Place, bends: List<Point> }

// One of the place's claims. `far_end` is where its other place is, and `onward` has the yards by
// road from each link's neighbor to there.
data Question { said: Claim, far_end: Point, onward: List<Size?> }

pub type Trial {
  id: PlaceId,
  place: Place,
  links: List<Link>,
  questions: List<Question>,
  water: List<Leg>,
  speeds: Speeds,
  taken: Set<Point>,
}

pub fn Trial.new(county: County, id: PlaceId) -> Trial {
  links = county.roads.filter(road => road.ends_at(id) and road.from != road.to).map(road => {
    (neighbor_id, bends) = if road.from == id {
      (road.to, copy road.bends)
    } else {
      (road.from, road.bends.reversed())
    }

    Link { neighbor_id, neighbor: county.place(neighbor_id), bends }
  })

  var atlases = Map<Int, Atlas>(), questions = List<Question>()
  for said in county.claims.filter(said => said.names(id)) {
    far_id = if said.subject == id { said.other } else { said.subject }
    var onward = List<Size?>()
    if said.relation.uses_roads() {
      atlas = atlases.get_or_insert_by(said.book, () => Atlas(county, said.book).avoiding(id))
      yards = atlas.yards_from(far_id)
      onward = links.map(link => yards.get(link.neighbor_id))
    }

    questions.push(Question { said, far_end: county.place(far_id).at, onward })
  }

  others = county.places.filter_map((other, place) => if other == id { none } else { place.at })
  Trial {
    id,
    place: county.place(id),
    links,
    questions,
    water: waters(county),
    speeds: county.speeds,
    taken: Set.of(others),
  }
}

pub fn Trial.is_taken(self, spot: Point) -> Bool { @taken.has(spot) }

// Calls `visit` with each of the place's claims, and what the map would say if it stood on `spot`.
pub fn Trial.each_claim(self, spot: Point, visit: fn(Claim, Facts)) {
  moved = Place { ..@place, at: spot }
  ways = @links.map(link => Way {
    from: moved,
    to: link.neighbor,
    line: [spot] + link.bends + [link.neighbor.at],
  })

  lengths = ways.map(way => yards_along(way.line))
  meetings = ways.map(way => way.meetings(@water))

  for question in @questions {
    var road_yards: Size? = none
    for at, onward in question.onward {
      total = lengths[at] + (onward else continue)
      is_open = meetings[at].all(meeting => ways[at].is_carried_over(meeting, question.said.book))
      if is_open { road_yards = min(total, road_yards else total) }
    }

    (subject, other) = if question.said.subject == @id {
      (spot, question.far_end)
    } else {
      (question.far_end, spot)
    }

    visit(question.said, Facts { subject, other, road_yards })
  }
}

// `needs_road` is for a spot where a journey has no open road, but a straight one would do.
pub type Fit = fits | needs_road | breaks

pub fn Trial.fit(self, spot: Point) -> Fit {
  var fit = if @is_taken(spot) { Fit.breaks } else { Fit.fits }
  @each_claim(spot, (said, facts) => {
    if fit is :breaks or said.relation.holds(facts, @speeds) { return }
    with_road = Facts {
      ..facts,
      road_yards: facts.road_yards else yards_between(facts.subject, facts.other),
    }

    fit = if said.relation.holds(with_road, @speeds) { :needs_road } else { :breaks }
  })

  fit
}
