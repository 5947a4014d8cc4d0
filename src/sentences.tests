import ./samples { id_of, miles, put, valley }

fn understood(typed: Str) -> Text {
  var county = valley()
  for at, name in ["Mill Lane", "Isle of Dogs", "Dogs", "St. Mary’s"] {
    put(edit county, name, miles(9, at))
  }

  sentence(county, read_statement(county, typed))
}

expect understood("The hall is an hour’s ride from ASHBY.")
  == "Hall is about 1 hour from Ashby on horseback"

expect understood("Hall is 2.5 hours from the Mill, by carriage")
  == "Hall is about 2 hours 30 minutes from Mill by carriage"

expect understood("Mill Lane is a quarter of a mile north of the Mill")
  == "Mill Lane is about 0.25 miles north of Mill as the crow flies"

expect understood("st mary's is west of the Isle of Dogs") == "St. Mary’s is west of Isle of Dogs"

expect understood("Mill is within a mile of Mill Lane")
  == "Mill is within 1 mile of Mill Lane by road"

test "a claim needs two places that are on the map" {
  typed = each(
    "",
    "Hall is",
    "Bath is north of Hall",
    "Hall is north of Bath",
    "Hall is north of the hall",
  )
  expect understood(typed) fails Mistake { .. }
}

test "a claim reads back as it's shown, so editing one doesn't change it" (relation: Relation) {
  county = valley()
  statement = Statement { subject: id_of(county, "Hall"), relation, other: id_of(county, "Mill") }
  expect read_statement(county, sentence(county, statement)) == statement
}

fn explained(book: Int, typed: Str) -> Text {
  var county = valley()
  samples.say(edit county, book, typed)
  on_the_map(county, checks.findings(county)[0])
}

expect explained(3, "Hall is an hour's ride from Mill")
  == "On the map it's 2 hours, by way of Ashby, Bridge."

expect explained(2, "Hall is 5 miles from Mill") == "No road between them is open in that book."
expect explained(2, "Hall is 5 miles south of Mill") == "On the map it's 10 miles, north-east."
