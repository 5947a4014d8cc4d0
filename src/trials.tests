import ./checks
import ./samples { Near, Sketch, SketchedClaim, id_of, miles, put, say, valley }

test "a spot fits if every claim about the place holds there, whichever place it names first" {
  var county = valley()
  say(edit county, 1, "Mill is south of Ashby")
  say(edit county, 1, "Hall is within 90 minutes' ride of Mill")

  trial = Trial(county, id_of(county, "Mill"))
  expect trial.fit(miles(-4, -4)) is :fits
  expect trial.fit(each(miles(-4, -5), miles(-4, 2), miles(-4, 0))) is :breaks
}

test "a spot across the river, or with no road at all, needs a road" {
  var county = valley()
  put(edit county, "Farm", miles(20, 20))
  say(edit county, 1, "Mill is an hour's ride from Ashby")
  say(edit county, 1, "Farm is an hour's ride from Hall")

  expect Trial(county, id_of(county, "Mill")).fit(miles(2, -6)) is :needs_road
  expect Trial(county, id_of(county, "Farm")).fit(miles(12, 0)) is :needs_road
  expect Trial(county, id_of(county, "Farm")).fit(miles(30, 0)) is :breaks
}

test "a trial says just what the checks say once the place is put down" (
  sketch: Sketch,
  claims: [SketchedClaim; 3],
  x: Near,
  y: Near,
) {
  var original = sketch.county()
  for said in claims { said.add_to(edit original) }

  spot = Point { x, y }
  for id, _ in original.places {
    trial = Trial(original, id)
    var county = copy original
    county.move_place(id, spot) catch _ {
      expect trial.fit(spot) is :breaks
      continue
    }

    own = checks.findings(county).filter(finding => finding.said.names(id))
    var tried = List<Facts>()
    trial.each_claim(spot, (_, facts) => tried.push(facts))
    expect tried == own.map(finding => finding.facts)
    expect (trial.fit(spot) is :fits) == own.all(finding => finding.holds)
  }
}
