// Checks every claim against the map.
import ./claims { Claim }
import ./county { County }
import ./relations { Facts, too_short_never_holds }
import ./routes {
  Atlas, Guide, Route, is_open, is_shortest, open_links, route_is_a_quarter_mile, waters,
}

// `index` is the claim's position in the county's list. Only a journey has a route.
pub data Finding {
  index: Size,
  said: Claim,
  facts: Facts,
  route: Route?,
  holds: Bool,
  is_too_short: Bool,
}

// The finding is about where the places really are, and its verdict follows from that.
spec fn is_true_to(finding: Finding, county: County) -> Bool {
  county.places.get(finding.said.subject) is some(subject)
    and county.places.get(finding.said.other) is some(other)
    and finding.facts.subject == subject.at
    and finding.facts.other == other.at
    and finding.facts.road_yards == finding.route?.yards
}

// Returns a finding for each claim, in the same order.
pub fn findings(county: County) -> List<Finding> {
  claim result.size == county.claims.size
  claim every index, finding in result {
    finding.index == index
      and finding.said == county.claims[index]
      and is_true_to(finding, county)
      and finding.holds == finding.said.relation.holds(finding.facts, county.speeds)
      and finding.is_too_short == finding.said.relation.is_too_short(county.speeds)
  }

  // One that's called too short doesn't hold, wherever the places stand and the roads run.
  claim every finding in result { not (finding.is_too_short and finding.holds) } by {
    route_is_a_quarter_mile(
      open_links(county, finding.said.book),
      finding.route,
      finding.said.other,
      finding.said.subject,
    )
    too_short_never_holds(finding.said.relation, finding.facts, county.speeds)
  }

  // A journey only takes roads that are open in its own book.
  claim every finding in result {
    if finding.route is some(route) {
      every road in route.roads {
        road < county.roads.size
          and is_open(county, county.roads[road], waters(county), finding.said.book)
      }
    }
  }

  // Its route is the shortest that there is in that book, and it has none only if there isn't one.
  claim every finding in result {
    said = finding.said
    if said.relation.distance is some(distance) and distance.measure is not :straight {
      is_shortest(open_links(county, said.book), finding.route, said.other, said.subject)
    }
  }

  // Books that have the same roads open share the first one's guide.
  atlases = List.filled_by(county.books.size, at => Atlas(county, at + 1))
  firsts = atlases.map(atlas => {
    atlases.find_where(other => other.links == atlas.links) else panic("it's like itself")
  })

  journeys = county.claims.filter(said => said.relation.uses_roads())
  guides = List.filled_by(atlases.size, at => {
    goals =
      journeys.filter_map(said => if firsts[said.book - 1] == at { said.subject } else { none })
    Guide(atlases[at], goals)
  })

  List.filled_by(county.claims.size, index => {
    check(county, index, guides[firsts[county.claims[index].book - 1]])
  })
}

fn check(county: County, index: Size, guide: Guide) -> Finding {
  said = county.claims[index]
  route = if said.relation.uses_roads() { guide.route(said.other, said.subject) } else { none }
  facts = Facts {
    subject: county.place(said.subject).at,
    other: county.place(said.other).at,
    road_yards: route?.yards,
  }

  Finding {
    index,
    said,
    facts,
    route,
    holds: said.relation.holds(facts, county.speeds),
    is_too_short: said.relation.is_too_short(county.speeds),
  }
}

// Returns the list that she reads: the broken claims, and then the rest, each in the story's order.
pub fn listed(county: County) -> List<Finding> {
  claim is_permutation(result, findings(county))
  claim every at in 1..result.size {
    if result[at - 1].holds { result[at].holds }
  }

  findings(county)
    .sorted_by(finding => (finding.holds, finding.said.book, finding.said.chapter.order()))
}

// A county and its list, so that the list is only worked out again after a change.
pub type Survey { pub readonly county: County, pub readonly findings: List<Finding> }
  claim @findings == listed(@county)

pub fn Survey.new(take county: County) -> Survey { Survey { findings: listed(county), county } }

pub fn Survey.broken_count(self) -> Size { @findings.count(finding => not finding.holds) }
