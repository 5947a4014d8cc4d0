import ./checks
import ./county { Road }
import ./geometry { Point, squared_distance }
import ./relations { Amount, Bound, Distance, Facts, Measure }
import ./samples {
  Near, Sketch, SketchedClaim, SketchedJourney, Waterside, id_of, route_in, say, stated, valley,
}

// Returns the positions of the claims that conflict, and the names of the locked places involved.
fn conflict_in(said: [(Int, Str)], locked: [Str] = []) -> (List<Size>, List<Text>)? {
  var county = valley()
  for (book, sentence) in said { say(edit county, book, sentence) }
  for name in locked { county.lock(id_of(county, name)) }
  conflict = try find_conflict(county)
  (conflict.claims, conflict.locked.map(id => county.place(id).details.name).sorted())
}

test "directions can't go round in a ring, even in different books" {
  expect conflict_in([
    (1, "Hall is north of Mill"),
    (1, "Ferry is west of Mill"),
    (2, "Mill is north-east of Ashby"),
    (3, "Hall is south of Ashby"),
  ]) == ([0, 2, 3], [])
}

test "a route can't take longer than going round by a third place in the same book" {
  said = [(1, "Hall is 30 minutes' ride from Mill"), (1, "Mill is an hour's walk from Ashby")]
  expect conflict_in(said + [(1, "Hall is 3 hours' ride from Ashby")]) == ([0, 1, 2], [])
  expect conflict_in(said + [(2, "Hall is 3 hours' ride from Ashby")]) is none
  expect conflict_in(said + [(2, "Hall is 20 miles from Ashby as the crow flies")])
    == ([0, 1, 2], [])
}

test "a place can't be near one that it's far to the north of" {
  expect conflict_in([
    (1, "Mill is 20 miles north of Ashby"),
    (1, "Hall is north of Mill"),
    (1, "Hall is within 8 miles of Ashby"),
  ]) == ([0, 1, 2], [])
}

test "a conflict that unlocking would mend names the locked places" {
  said = [(2, "Mill is 20 minutes' ride from Ashby"), (2, "Mill is 20 minutes' ride from Hall")]
  expect conflict_in(said, ["Ashby", "Hall", "Ferry"]) == ([0, 1], ["Ashby", "Hall"])
  expect conflict_in(said, ["Ashby", "Ferry"]) is none
  expect conflict_in([(1, "Ashby is east of Hall")], ["Ashby", "Hall"]) == ([0], ["Ashby", "Hall"])
}

test "places may be closer than the grid's quarter mile without contradicting each other" {
  expect conflict_in([(1, "Mill is 2 minutes' walk north of Hall")]) is none
  expect conflict_in([
    (1, "Mill is north of Hall"),
    (1, "Ashby is north of Mill"),
    (1, "Ashby is 5 minutes' walk from Hall"),
  ]) is none
}

// Returns the tightest claims that are true of these facts.
fn true_relations(facts: Facts, county: County) -> List<Relation> {
  var distances: List<Distance?> = [none]
  for measure in [Measure.straight, :road, :travel(:foot), :travel(:gallop)] {
    reading = measure.reading(facts.yards(measure) else continue, county.speeds)
    amount = Amount.of(reading) else continue
    for bound in Bound.all { distances.push(Distance { bound, amount, measure }) }
  }

  directions = Direction.all.filter(direction => direction.holds(facts.subject, facts.other))
  directions.flat_map(direction => distances.map(distance => Relation { direction, distance }))
}

test "claims that are true of some map are never called a conflict" (
  sketch: Sketch,
  locks: [Bool; 6],
) {
  set_time_limit(120s)
  var county = sketch.county()
  ids = county.places.keys()
  for at, subject in ids {
    if locks[at] { county.lock(subject) }
    for other in ids[..at] {
      for book in 1..=2 {
        facts = Facts {
          subject: county.place(subject).at,
          other: county.place(other).at,
          road_yards: route_in(county, book, subject, other)?.yards,
        }

        for relation in true_relations(facts, county) {
          county.add_claim(stated(book, subject, relation, other))
        }
      }
    }
  }

  expect checks.findings(county).all(finding => finding.holds)
  expect find_conflict(county) is none
}

type Spread = Int where 0 <= it <= 7

// Each of these claims is at the very edge of its tolerance, where a slip in rounding would show.
test "plain amounts that only just hold are never called a conflict, on a map of any size" (
  sketch: Sketch,
  spread: Spread,
  locks: [Bool; 6],
  is_too_long: [Bool; 6],
) {
  var county = sketch.county(1 << spread)
  ids = county.places.keys()
  for at, subject in ids {
    if locks[at] { county.lock(subject) }
    for other_at, other in ids[..at] {
      facts = Facts {
        subject: county.place(subject).at,
        other: county.place(other).at,
        road_yards: route_in(county, 1, subject, other)?.yards,
      }

      direction =
        Direction.all.first_where(candidate => candidate.holds(facts.subject, facts.other))
      for measure in [Measure.straight, :road, :travel(:coach)] {
        reading = measure.reading(facts.yards(measure) else continue, county.speeds)
        said = if is_too_long[at] == is_too_long[other_at] {
          4 * reading / 3
        } else {
          (4 * reading).ceil_div(5)
        }

        distance = Distance { amount: Amount.of(said) else continue, measure }
        county.add_claim(stated(1, subject, Relation { direction, distance }, other))
      }
    }
  }

  expect checks.findings(county).all(finding => finding.holds)
  expect find_conflict(county) is none
}

// Here a point's coordinates are yards, and straight roads join all the places.
test "claims that are true of a map drawn to the yard are never called a conflict" (
  spots: [(Near, Near); 5],
  spread: Spread,
) {
  var county = valley()
  ids = county.places.keys()
  points = spots.map(((x, y)) => Point { x: x * (1 << spread), y: y * (1 << spread) })
  for at, subject in points {
    for other_at, other in points[..at] {
      yards = F64(squared_distance(subject, other)).sqrt().ceil().to_int() else panic("it's small")
      direction = Direction.all.first_where(candidate => candidate.holds(subject, other))
      for measure in [Measure.straight, :travel(:foot)] {
        amount = Amount.of(measure.reading(yards, county.speeds)) else continue
        for bound in Bound.all {
          relation = Relation { direction, distance: Distance { bound, amount, measure } }
          county.add_claim(stated(1, ids[at], relation, ids[other_at]))
        }
      }
    }
  }

  expect find_conflict(county) is none
}

test "the chapters and the locks that are named conflict without the rest" (
  sketch: Sketch,
  claims: [SketchedClaim; 6],
  locks: [Bool; 6],
) {
  var county = sketch.county()
  for said in claims { said.add_to(edit county) }
  for at, id in county.places.keys() {
    if locks[at] { county.lock(id) }
  }

  conflict = find_conflict(county) else return
  var alone = sketch.county()
  for index in conflict.claims { alone.add_claim(county.claims[index]) }
  for id in conflict.locked { alone.lock(id) }
  expect find_conflict(alone) is not none
  expect not checks.findings(alone).all(finding => finding.holds)
}

test "a journey that's late by straight lines names just the locks that make it so" {
  said = [
    (1, "Mill is south of Ashby"),
    (2, "Leave Mill at noon, ride to Ashby, wait until 1 pm, ride to Hall, arrive by 1:59 pm"),
  ]

  expect conflict_in(said, ["Mill", "Ashby", "Hall", "Ferry"]) == ([1], ["Ashby", "Hall"])
  expect conflict_in(said, ["Mill", "Ashby"]) is none
  just_in_time = [(2, "Leave Ashby at 1 pm, ride to Hall, arrive by 2 pm")]
  expect conflict_in(just_in_time, ["Ashby", "Hall"]) is none
}

type Slack = Int where -3 <= it <= 1

test "a journey between locked places is a conflict just if it's late on straight, dry roads" (
  waterside: Waterside,
  sketched: SketchedJourney,
  slack: Slack,
  is_unlocked: samples.Pick?,
) {
  var county = waterside.county(sketched.leaves)
  county.remove_river(0)
  ids = county.places.keys()
  for at, from in ids {
    if is_unlocked != at { county.lock(from) }
    for to in ids[..at] { county.add_road(Road { from, to }) }
  }

  // It's due within a few minutes of when it would arrive.
  var timed = copy county
  sketched.add_to(edit timed, 2)
  :timed(timetable) = checks.findings(timed)[0].evidence else panic("it's a journey")
  arrives_by = (timetable.entries[timetable.entries.size - 1].begins + slack).floor_mod(1440)
  SketchedJourney { ..sketched, arrives_by }.add_to(edit county, 2)

  finding = checks.findings(county)[0]
  can_be_blamed = not finding.holds and not finding.is_too_short
  if find_conflict(county) is some(conflict) {
    expect can_be_blamed and conflict.locked.size >= 2
    expect conflict.locked.all(id => finding.said.names(id) and county.place(id).is_locked)
  } else {
    expect not (can_be_blamed and finding.said.places().all(id => county.place(id).is_locked))
  }
}
