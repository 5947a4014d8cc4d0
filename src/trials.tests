import ./checks
import ./samples {
  Near, Sketch, SketchedClaim, SketchedJourney, Waterside, id_of, miles, put, say, valley,
}

test "a spot fits if every claim about the place holds there, whichever place it names first" {
  var county = valley()
  say(edit county, 1, "Mill is south of Ashby")
  say(edit county, 1, "Hall is within 90 minutes' ride of Mill")

  trial = Trial(county, id_of(county, "Mill"))
  expect trial.fit(miles(-4, -4)) is :fits
  expect trial.fit(each(miles(-4, -5), miles(-4, 2), miles(-4, 0))) is :breaks
}

test "a spot across the river, or with no road at all, needs a road" {
  var county = valley()
  put(edit county, "Farm", miles(20, 20))
  say(edit county, 1, "Mill is an hour's ride from Ashby")
  say(edit county, 1, "Farm is an hour's ride from Hall")

  expect Trial(county, id_of(county, "Mill")).fit(miles(2, -6)) is :needs_road
  expect Trial(county, id_of(county, "Farm")).fit(miles(12, 0)) is :needs_road
  expect Trial(county, id_of(county, "Farm")).fit(miles(30, 0)) is :breaks
}

test "a trial says just what the checks say once the place is put down" (
  sketch: Sketch,
  claims: [SketchedClaim; 3],
  x: Near,
  y: Near,
) {
  var original = sketch.county()
  for said in claims { said.add_to(edit original) }

  spot = Point { x, y }
  for id, _ in original.places {
    trial = Trial(original, id)
    var county = copy original
    county.move_place(id, spot) catch _ {
      expect trial.fit(spot) is :breaks
      continue
    }

    own = checks.findings(county).filter(finding => finding.said.names(id))
    var tried = List<Evidence>()
    trial.each_claim(spot, evidence => tried.push(evidence))
    expect tried == own.map(finding => finding.evidence)
    expect (trial.fit(spot) is :fits) == own.all(finding => finding.holds)
  }
}

test "a journey needs a road where a stage has none, and a straight one would be on time" {
  var county = valley()
  put(edit county, "Farm", miles(20, 20))
  say(edit county, 1, "Leave Farm at noon, ride to Hall, ride to Ashby, arrive by 2 pm")

  trial = Trial(county, id_of(county, "Farm"))
  expect trial.fit(miles(12, 0)) is :needs_road and trial.fit(miles(13, 0)) is :breaks
}

test "a stage across country needs no road, and none would get it over a river" {
  var county = valley()
  put(edit county, "Farm", miles(20, 20))
  say(
    edit county,
    1,
    "Leave Farm at noon, ride across country to Hall, ride to Ashby, arrive by 2 pm",
  )

  trial = Trial(county, id_of(county, "Farm"))
  expect trial.fit(miles(12, 0)) is :fits
  expect trial.fit(each(miles(13, 0), miles(-1, 1))) is :breaks
}

// Two routes may be as quick, so this leaves out which was taken.
fn times_in(evidence: Evidence) -> List<(Size, Bool)> {
  :timed(timetable) = evidence else panic("it's a journey")
  timetable.entries.map(entry => (entry.ends, entry.moves.is_empty()))
}

test "a trial times a journey just as the checks do, even if it's a ferry that's carried" (
  waterside: Waterside,
  sketched: SketchedJourney,
  x: Near,
  y: Near,
) {
  var original = waterside.county(sketched.leaves)
  for book in 1..=2 { sketched.add_to(edit original, book) }

  spot = Point { x: x / 3, y }
  for id in original.claims[0].places() {
    var county = copy original, tried = List<Evidence>()
    county.move_place(id, spot) catch _ { continue }
    trial = Trial(original, id)
    trial.each_claim(spot, evidence => tried.push(evidence))

    found = checks.findings(county)
    expect tried.map(times_in) == found.map(finding => times_in(finding.evidence))
    expect (trial.fit(spot) is :fits) == found.all(finding => finding.holds)
  }
}
