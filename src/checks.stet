// Checks every claim against the map.
import ./claims { Claim, Statement }
import ./county { County }
import ./passages { Network }
import ./relations { Facts, Relation, too_short_never_holds }
import ./routes { Atlas, Guide, Route, is_shortest, open_links, route_is_a_quarter_mile }
import ./timetables { Timetable }
import ./tracks { is_open, waters }
import ./travel { Speeds }

// All that a claim's verdict rests on.
pub type Evidence = measured(Relation, Facts) | timed(Timetable)

pub fn Evidence.holds(self, speeds: Speeds) -> Bool {
  claim if self is :measured(relation, facts) { result == relation.holds(facts, speeds) }
  claim if self is :timed(timetable) { result == timetable.holds() }

  match self {
    :measured(relation, facts) => relation.holds(facts, speeds)
    :timed(timetable) => timetable.holds()
  }
}

// `index` is the claim's position in the county's list. Only a statement that goes by road has a
// `route`, since a journey's is in its timetable.
pub data Finding {
  index: Size,
  said: Claim,
  evidence: Evidence,
  route: Route?,
  holds: Bool,
  is_too_short: Bool,
}

// Returns the positions of the roads that its route takes.
pub fn Finding.roads(self) -> List<Size> {
  match @evidence {
    :measured(_, _) => @route?.roads else []
    :timed(timetable) =>
      timetable.travelled().flat_map(entry => entry.moves.filter_map(move => move.passage.road))
  }
}

// The finding is about where the places really are, and its verdict follows from that.
spec fn is_true_to(finding: Finding, county: County) -> Bool {
  match (finding.said.says, finding.evidence) {
    (:statement(statement), :measured(relation, facts)) => relation == statement.relation
      and county.places.get(statement.subject) is some(subject)
      and county.places.get(statement.other) is some(other)
      and facts.subject == subject.at
      and facts.other == other.at
      and facts.road_yards == finding.route?.yards
    (:journey(_), :timed(_)) => finding.route is none
    else => false
  }
}

// Returns a finding for each claim, in the same order.
pub fn findings(county: County) -> List<Finding> {
  claim result.size == county.claims.size
  claim every index, finding in result {
    finding.index == index
      and finding.said == county.claims[index]
      and is_true_to(finding, county)
      and finding.holds == finding.evidence.holds(county.speeds)
      and finding.is_too_short == finding.said.is_too_short(county.speeds)
  }

  // A journey has the timetable for the roads and ferries of its own book.
  claim every finding in result {
    if finding.said.says is :journey(journey) {
      finding.evidence
        == :timed(Timetable(journey, Network(county, finding.said.book), county.speeds))
    }
  }

  // One that's called too short doesn't hold, wherever the places stand and the roads run.
  claim every finding in result { not (finding.is_too_short and finding.holds) } by {
    if finding.said.says is :statement(statement) and finding.evidence is :measured(_, facts) {
      route_is_a_quarter_mile(
        open_links(county, finding.said.book),
        finding.route,
        statement.other,
        statement.subject,
      )
      too_short_never_holds(statement.relation, facts, county.speeds)
    }
  }

  // A route only takes roads that are open in its own book.
  claim every finding in result {
    if finding.route is some(route) {
      every road in route.roads {
        road < county.roads.size
          and is_open(county, county.roads[road], waters(county), finding.said.book)
      }
    }
  }

  // It's the shortest that there is in that book, and a statement has none only if there isn't one.
  claim every finding in result {
    if finding.said.says is :statement(said)
        and said.relation.distance is some(distance)
        and distance.measure is not :straight {
      is_shortest(open_links(county, finding.said.book), finding.route, said.other, said.subject)
    }
  }

  // Books that have the same roads open share the first one's guide.
  atlases = List.filled_by(county.books.size, at => Atlas(county, at + 1))
  firsts = atlases.map(atlas => {
    atlases.find_where(other => other.links == atlas.links) else panic("it's like itself")
  })

  guides = List.filled_by(atlases.size, at => {
    goals = county.claims.filter_map(said => {
      statement = try said.statement()
      is_goal = firsts[said.book - 1] == at and statement.relation.uses_roads()
      if is_goal { statement.subject } else { none }
    })

    Guide(atlases[at], goals)
  })

  networks = List.filled_by(county.books.size, at => {
    has_journey = county.claims.any(said => said.book == at + 1 and said.says is :journey(_))
    if has_journey { some(Network(county, at + 1)) } else { none }
  })

  List.filled_by(county.claims.size, index => {
    book = county.claims[index].book
    check(county, index, guides[firsts[book - 1]], networks[book - 1])
  })
}

fn check(county: County, index: Size, guide: Guide, network: Network?) -> Finding {
  said = county.claims[index]
  (evidence, route): (Evidence, Route?) = match said.says {
    :statement(Statement { subject, relation, other }) => {
      route = if relation.uses_roads() { guide.route(other, subject) } else { none }
      facts = Facts {
        subject: county.place(subject).at,
        other: county.place(other).at,
        road_yards: route?.yards,
      }

      (:measured(relation, facts), route)
    }
    :journey(journey) => {
      roads = network else panic("a book that has a journey has a network")
      (:timed(Timetable(journey, roads, county.speeds)), none)
    }
  }

  Finding {
    index,
    said,
    evidence,
    route,
    holds: evidence.holds(county.speeds),
    is_too_short: said.is_too_short(county.speeds),
  }
}

// Returns the list that she reads: the broken claims, and then the rest, each in the story's order.
pub fn listed(county: County) -> List<Finding> {
  claim is_permutation(result, findings(county))
  claim every at in 1..result.size {
    if result[at - 1].holds { result[at].holds }
  }

  findings(county)
    .sorted_by(finding => (finding.holds, finding.said.book, finding.said.chapter.order()))
}

// A county and its list, so that the list is only worked out again after a change.
pub type Survey { pub readonly county: County, pub readonly findings: List<Finding> }
  claim @findings == listed(@county)

pub fn Survey.new(take county: County) -> Survey { Survey { findings: listed(county), county } }

pub fn Survey.broken_count(self) -> Size { @findings.count(finding => not finding.holds) }
