// Looks for a map that fits every claim, by moving places and adding straight roads.
//
// Each round tries to mend one broken claim, and keeps the change if the map as a whole gets no
// worse. A claim that stays broken gains weight, until it's worth breaking others for. One
// that's too short for the grid can't be mended, so it has no weight and isn't counted.
import random
import ./checks { Evidence, Finding, findings }
import ./county { County, Road, differ_only_in_spots, keeps_locked_places }
import ./geometry {
  Point, nearest_point, squared_distance, units_per_mile, yards_between, yards_per_mile,
}
import ./journeys { Stage }
import ./places { PlaceId }
import ./relations { Facts, Relation }
import ./timetables { Timetable }
import ./travel { Speeds }
import ./trials { Trial }

// It gives up after this many rounds with no better map.
const patience = 1500

const spots_per_round = 120

// Moving a place is tried this many times before a shorter road is.
const moves_before_a_road = 6.0

pub type Search {
  pub readonly start: County,
  // The map with the fewest broken claims so far.
  pub readonly best: County,
  pub readonly fewest_broken: Size,
  current: County,
  found: List<Finding>,
  weights: List<F64>,
  idle_rounds: Size = 0,
  rng: random.Rng = random.new(1813),
}
  // It never proposes moving a locked place, or changing a claim.
  claim keeps_locked_places(@start.places, @best.places) and @best.claims == @start.claims
  claim keeps_locked_places(@start.places, @current.places) and @current.claims == @start.claims
  // Nor does it make the claims fit by a change that she wouldn't be shown.
  claim is_rearranged(@start, @best) and is_rearranged(@start, @current)

// It's the same county, but that places may have moved, and there may be more roads.
spec fn is_rearranged(start: County, county: County) -> Bool {
  county.books == start.books
    and county.rivers == start.rivers
    and county.speeds == start.speeds
    and differ_only_in_spots(start.places, county.places)
    and county.roads.size >= start.roads.size
    and every at, road in start.roads { county.roads[at] == road }
}

pub fn Search.new(county: County) -> Search {
  found = findings(county)
  Search {
    start: county,
    best: county,
    fewest_broken: broken_count(found),
    current: county,
    weights: found.map(finding => if finding.is_too_short { 0.0 } else { 1.0 }),
    found,
  }
}

fn needs_mending(finding: Finding) -> Bool { not finding.holds and not finding.is_too_short }

fn broken_count(found: [Finding]) -> Size { found.count(needs_mending) }

pub fn Search.is_finished(self) -> Bool { @fewest_broken == 0 or @idle_rounds >= patience }

pub fn Search.run_round(edit self) {
  if @is_finished() { return }

  broken = @found.filter(needs_mending)
  target = broken[@rng.below(broken.size)]
  var county = copy @current
  if needs_road(target, @weights[target.index], county.speeds) and @rng.chance(0.5) {
    add_roads(edit county, target, edit @rng)
  }

  if @rng.choice(movable_places(county, target)) is some(id) {
    is_only_passed = not target.said.names(id)
    spot = best_spot(county, id, @start.place(id).at, @weights, is_only_passed, edit @rng)
    county.move_place(id, spot) catch _ { panic("the place is unlocked, and the spot is free") }
  }

  found = findings(county)
  is_better =
    total_misfit(found, @weights, county.speeds) < total_misfit(@found, @weights, county.speeds)
  @idle_rounds += 1
  if not is_better {
    @weights[target.index] += 1.0
    return
  }

  if broken_count(found) < @fewest_broken {
    (@best, @fewest_broken, @idle_rounds) = (copy county, broken_count(found), 0)
  }

  (@current, @found) = (county, found)
}

// Returns the best map, less any move or road that it turns out not to need.
pub fn Search.proposal(self) -> County {
  claim keeps_locked_places(@start.places, result.places) and result.claims == @start.claims
  claim is_rearranged(@start, result)

  var county = copy @best
  for index in reverse @start.roads.size..county.roads.size {
    var plainer = copy county
    plainer.remove_road(index)
    if broken_count(findings(plainer)) <= @fewest_broken { county = plainer }
  }

  for id, place in @start.places {
    if county.place(id).at == place.at { continue }
    var plainer = copy county
    plainer.move_place(id, place.at) catch _ { continue }  // Another place has taken its spot.
    if broken_count(findings(plainer)) <= @fewest_broken { county = plainer }
  }

  county
}

// Bridges and ferries stay on their rivers.
fn movable_places(county: County, target: Finding) -> List<PlaceId> {
  passed = match target.evidence {
    :measured(_, _) => target.route?.stops else []
    :timed(timetable) => timetable.moves().map(move => move.passage.to)
  }

  involved = target.said.places() + passed
  involved.filter(
    id => not county.place(id).is_locked and not county.place(id).details.has_crossing()
  )
}

fn needs_road(target: Finding, weight: F64, speeds: Speeds) -> Bool {
  match target.evidence {
    :measured(relation, facts) => {
      distance = relation.distance else return false
      if not distance.measure.uses_roads() { return false }

      yards = facts.road_yards else return true
      weight > moves_before_a_road and yards > (distance.yard_range(speeds).1 else yards)
    }
    :timed(timetable) => weight > moves_before_a_road and not by_road(timetable.stages()).is_empty()
      or not by_road(timetable.cut_stages()).is_empty()
  }
}

fn by_road(stages: [Stage]) -> List<Stage> { stages.filter(stage => not stage.is_across_country) }

// Returns the two places that a new road is to join. For a journey those are the ends of a stage
// by road, and one that has no road comes first.
fn ends_to_join(target: Finding, edit rng: random.Rng) -> (PlaceId, PlaceId) {
  stops = target.said.places()
  :timed(timetable) = target.evidence else return (stops[0], stops[1])
  if rng.choice(by_road(timetable.cut_stages())) is some(stage) { return (stage.from, stage.to) }

  stages = by_road(timetable.stages())
  stage = stages[rng.below(stages.size)]
  (stage.from, stage.to)
}

// Joins two places, either directly or by way of one of that book's bridges and ferries.
fn add_roads(edit county: County, target: Finding, edit rng: random.Rng) {
  claim is_rearranged(old county, county)

  (start, end) = ends_to_join(target, edit rng)
  book = target.said.book
  crossings = county.places.keys().filter(id => county.place(id).crossing_in(book) is not none)
  stop = if rng.chance(0.5) { rng.choice(crossings) else end } else { end }
  for (from, to) in [(start, stop), (stop, end)] {
    is_drawn =
      county.roads.any(road => road.ends_at(from) and road.ends_at(to) and road.bends.is_empty())
    if from != to and not is_drawn { county.add_road(Road { from, to }) }
  }
}

// Returns the best of some random spots for a place's own claims. Of those that are as good, it
// prefers one near `home`. A place that a claim's route only passes has to move, since that claim
// isn't one of its own and only the whole map can say whether that helped.
fn best_spot(
  county: County,
  id: PlaceId,
  home: Point,
  weights: [F64],
  must_move: Bool,
  edit rng: random.Rng,
) -> Point {
  trial = Trial(county, id)
  own = county.claims.filter(said => said.names(id))
  var own_weights = List<F64>()
  for index, said in county.claims {
    if said.names(id) { own_weights.push(weights[index]) }
  }

  here = county.place(id).at
  anchors = own
    .flat_map(said => said.places().filter(other => other != id))
    .map(other => county.place(other).at)
  neighbors = county.places.values().map(place => place.at).filter(at => at != here)
  wanted = if must_move { near(here, edit rng) } else { home }
  var best = here, least = F64.infinity()
  for attempt in 0..spots_per_round {
    spot = if attempt == 0 {
      here
    } else {
      near(if rng.chance(0.7) { best } else { rng.choice(anchors) else here }, edit rng)
    }

    if trial.is_taken(spot) { continue }

    var cost = 0.01 * miles_between(spot, wanted) + crowding(spot, neighbors), at = 0
    trial.each_claim(spot, evidence => {
      cost += own_weights[at] * misfit(evidence, county.speeds)
      at += 1
    })

    if cost < least { (best, least) = (spot, cost) }
  }

  best
}

// Mostly a short step, but now and then up to 128 miles.
fn near(point: Point, edit rng: random.Rng) -> Point {
  reach = 1 << rng.below(if rng.chance(0.8) { 6 } else { 10 })
  nearest_point(point.x + rng.between(-reach, reach), point.y + rng.between(-reach, reach))
}

fn miles_between(a: Point, b: Point) -> F64 {
  F64(squared_distance(a, b)).sqrt() / F64(units_per_mile)
}

// A little something to keep places a mile apart, if their claims allow it.
fn crowding(spot: Point, neighbors: [Point]) -> F64 {
  nearest = neighbors.min_by(at => squared_distance(spot, at)) else return 0.0
  0.05 * max(1.0 - miles_between(spot, nearest), 0.0)
}

fn total_misfit(found: [Finding], weights: [F64], speeds: Speeds) -> F64 {
  found.sum(finding => weights[finding.index] * misfit(finding.evidence, speeds))
}

// Roughly how many miles a claim is from holding. It's 0 only if it holds.
fn misfit(evidence: Evidence, speeds: Speeds) -> F64 {
  if evidence.holds(speeds) { return 0.0 }
  match evidence {
    :measured(relation, facts) => relation_misfit(relation, facts, speeds)
    :timed(timetable) => journey_misfit(timetable)
  }
}

// Lateness counts for less as it grows, so that even a night's wait for a ferry is better than
// having no road. While he waits, a shorter route gains him no time, so the miles count too.
fn journey_misfit(timetable: Timetable) -> F64 {
  minutes = timetable.entries.sum(entry => entry.minutes_late())
  yards = timetable.moves().sum(move => move.passage.yards)
  miles = F64(yards) / F64(yards_per_mile)
  0.5 + F64(1 + minutes).ln() + 0.1 * miles + 20.0 * F64(timetable.cut_stages().size)
}

fn relation_misfit(relation: Relation, facts: Facts, speeds: Speeds) -> F64 {
  var miles = 0.5
  if relation.direction is some(direction) {
    miles += F64(max(-direction.margin(facts.subject, facts.other), 0)) / F64(units_per_mile)
  }

  if relation.distance is some(distance) {
    measured = facts.yards(distance.measure)
    yards = measured else yards_between(facts.subject, facts.other)
    (fewest, most) = distance.yard_range(speeds)
    miles += F64(max(max(fewest - yards, yards - (most else yards)), 0)) / F64(yards_per_mile)

    // Having no road is worse than having one that winds.
    if measured is none { miles += 5.0 + miles_between(facts.subject, facts.other) }
  }

  miles
}
