import ./samples {
  Sketch, SketchedClaim, SketchedJourney, Waterside, give_hours, id_of, miles, put, say, valley,
}

fn searched(county: County) -> County {
  var search = Search(county)
  while not search.is_finished() { search.run_round() }
  search.proposal()
}

fn moved_names(before: County, after: County) -> List<Text> {
  before.places.filter_map((id, place) => if after.place(id).at != place.at {
    place.details.name
  } else {
    none
  })
}

test "the search moves only what it has to, and never what's locked" {
  var county = valley()
  county.lock(id_of(county, "Ashby"))
  say(edit county, 1, "Mill is 2 hours' ride west of Ashby")
  say(edit county, 1, "Hall is an hour's ride from Ashby")

  proposal = searched(county)
  expect broken_count(findings(proposal)) == 0
  expect moved_names(county, proposal) == ["Mill"] and proposal.roads == county.roads
}

test "the search lays out places that were put down anyhow, and joins them by road" {
  var county = County.new()
  for at, name in ["A", "B", "C", "D", "E"] { put(edit county, name, miles(at, 0)) }
  for sentence in [
    "B is an hour's ride north of A",
    "C is an hour's ride from B",
    "C is an hour's ride east of A",
    "D is 3 hours south-west of A by carriage",
    "E is 2 miles west of D",
    "E is at least 20 miles from C as the crow flies",
    "B is within 4 hours' ride of E",
  ] {
    say(edit county, 1, sentence)
  }

  expect broken_count(findings(searched(county))) == 0
}

test "between locked places, the search finds a road by way of the bridge" {
  var county = valley()
  put(edit county, "Farm", miles(6, 8))
  say(edit county, 3, "Farm is within 2 hours' ride of Ashby")
  for id in county.places.keys() { county.lock(id) }

  proposal = searched(county)
  expect proposal.roads
    == county.roads + [Road { from: id_of(county, "Farm"), to: id_of(county, "Bridge") }]
}

test "the search doesn't invent a bridge" {
  var county = valley()
  say(edit county, 2, "Hall is an hour's ride from Ashby")
  for name in ["Hall", "Ashby"] { county.lock(id_of(county, name)) }
  expect searched(county) == county
}

test "a proposal never has more broken claims" (sketch: Sketch, claims: [SketchedClaim; 4]) {
  var county = sketch.county()
  for said in claims { said.add_to(edit county) }

  var search = Search(county)
  for _ in 0..10 { search.run_round() }
  expect broken_count(findings(search.proposal())) <= broken_count(findings(county))
}

test "the search mends the rest and then stops, however many claims are too short" {
  var county = valley()
  county.lock(id_of(county, "Ashby"))
  for _ in 0..20 { say(edit county, 1, "Mill is 2 minutes' walk from Hall") }
  expect Search(county).is_finished() and searched(county) == county

  say(edit county, 1, "Mill is 2 hours' ride west of Ashby")
  proposal = searched(county)
  expect findings(proposal).count(finding => not finding.holds) == 20
  expect moved_names(county, proposal) == ["Mill"] and proposal.roads == county.roads
}

test "the search moves a journey's start so that he catches the last ferry" {
  var county = valley()
  give_hours(edit county, "Ferry", "6 am-8 pm")
  for name in ["Ashby", "Hall"] { county.lock(id_of(county, name)) }
  say(edit county, 1, "Leave Mill at 6 pm, walk to Hall, arrive by 11 pm")
  say(edit county, 1, "Mill is west of Ashby")

  proposal = searched(county)
  expect broken_count(findings(proposal)) == 0 and moved_names(county, proposal) == ["Mill"]
}

test "the search joins a journey's locked stops by road, and by way of the bridge" {
  var county = valley()
  put(edit county, "Farm", miles(6, 8))
  put(edit county, "Inn", miles(-6, 8))
  say(
    edit county,
    3,
    "Leave Mill at noon, ride to Inn, ride to Farm, ride to Hall, ride to Mill, arrive by 7 pm",
  )
  for id in county.places.keys() { county.lock(id) }
  expect broken_count(findings(searched(county))) == 0
}

test "the search lays out twelve stages between places that have no roads" {
  var county = County.new(), stages = ""
  for at in 0..=12 {
    put(edit county, "P{at}", miles(at * 7 % 13 * 5, at * at % 13 * 5))
    if at == 0 { continue }
    stages.add("walk to P{at}, ")
    say(edit county, 1, "P{at} is at least 1 mile from P{at - 1} as the crow flies")
  }

  say(edit county, 1, "Leave P0 at noon, {stages}arrive by 8 pm")
  expect broken_count(findings(searched(county))) == 0
}

test "the search brings a place over the river for a stage across country, and adds no road" {
  var county = valley()
  put(edit county, "Farm", miles(6, 8))
  county.lock(id_of(county, "Ashby"))
  say(edit county, 3, "Leave Ashby at noon, ride across country to Farm, arrive by 9 pm")

  proposal = searched(county)
  expect broken_count(findings(proposal)) == 0
  expect moved_names(county, proposal) == ["Farm"] and proposal.roads == county.roads

  county.lock(id_of(county, "Farm"))
  expect searched(county) == county
}

test "the search adds a road for a journey's stage by road, and not for its stage across country" {
  var county = valley()
  put(edit county, "Farm", miles(6, 8))
  put(edit county, "Inn", miles(9, 8))
  say(
    edit county,
    3,
    "Leave Hall at noon, ride across country to Farm, ride to Inn, arrive by 2 pm",
  )
  for id in county.places.keys() { county.lock(id) }
  expect searched(county).roads
    == county.roads + [Road { from: id_of(county, "Farm"), to: id_of(county, "Inn") }]
}

test "no round of the search adds a road for a journey that's all across country" (
  waterside: Waterside,
  sketched: SketchedJourney,
  allowed: samples.Short,
  locks: [Bool; 6],
) {
  var county = waterside.county(sketched.leaves)
  for at, id in county.places.keys() {
    if locks[at] { county.lock(id) }
  }

  var walked = SketchedJourney { ..sketched, arrives_by: (sketched.leaves + allowed) % 1440 }
  for edit stage in walked.stages { (stage.travel, stage.leaves_the_road) = (:foot, true) }
  walked.add_to(edit county, 2)

  var search = Search(county)
  for _ in 0..12 {
    search.run_round()
    expect search.current.roads == county.roads
  }
}
