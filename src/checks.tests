import ./relations { Distance }
import ./travel_table
import ./samples { SketchedClaim, SketchedJourney, Waterside, id_of, stated, valley }
import ./series { Chapter }
import ./travel

const hours_ride = Relation {
  distance: Distance { bound: :at_most, amount: 60, measure: :travel(:horseback) },
}

fn add(edit county: County, book: Int, chapter: Chapter, relation: Relation) {
  (subject, other) = (id_of(county, "Hall"), id_of(county, "Ashby"))
  county.add_claim(Claim { ..stated(book, subject, relation, other), chapter })
}

test "the same statement holds, has no road, or takes too long, by its book" {
  var county = valley()
  for book in 1..=3 { add(edit county, book, :number(1), hours_ride) }
  expect findings(county).map(finding => (finding.holds, finding.route?.yards))
    == [(true, 8 * 1760), (false, none), (false, 10 * 1760)]

  county.set_speeds(travel.Speeds { horseback: 100 })
  expect findings(county)[2].holds
}

test "broken claims come first, in the story's order" {
  var county = valley()
  add(edit county, 1, :prologue, Relation { direction: :east })
  add(edit county, 2, :epilogue, hours_ride)
  add(edit county, 2, :number(10), Relation { direction: :west })
  add(edit county, 2, :number(9), hours_ride)
  add(edit county, 3, :prologue, hours_ride)
  expect listed(county).map(finding => finding.said.source()) == [
    "Book 2, ch. 9", "Book 2, ch. 10", "Book 2, epilogue", "Book 3, prologue", "Book 1, prologue",
  ]
}

test "a journey changes no road, no other claim's finding and nothing in the travel table" (
  waterside: Waterside,
  claims: [SketchedClaim; 3],
  earlier: SketchedJourney,
  sketched: SketchedJourney,
) {
  var before = waterside.county(sketched.leaves)
  for said in claims { said.add_to(edit before) }
  earlier.add_to(edit before, 2)

  var after = copy before
  sketched.add_to(edit after, 2)
  expect after.roads == before.roads and findings(after)[..4] == findings(before)
  expect travel_table.to_csv(after, 2) == travel_table.to_csv(before, 2)
}
