import ./samples { id_of, miles, put, valley }

// Returns the claim as it's shown to her, or else why it's refused.
fn outcome_of(typed: Str) -> Text {
  var county = valley()
  for at, name in ["Mill Lane", "Isle of Dogs", "Dogs", "St. Mary’s"] {
    put(edit county, name, miles(9, at))
  }

  claim_text(county, read_saying(county, typed)) catch mistake { mistake.message }
}

// Statements.

expect outcome_of("The hall is an hour’s ride from ASHBY.")
  == "Hall is about 1 hour from Ashby on horseback"

expect outcome_of("Hall is 2.5 hours from the Mill, by carriage")
  == "Hall is about 2 hours 30 minutes from Mill by carriage"

expect outcome_of("Mill Lane is a quarter of a mile north of the Mill")
  == "Mill Lane is about 0.25 miles north of Mill as the crow flies"

expect outcome_of("st mary's is west of the Isle of Dogs") == "St. Mary’s is west of Isle of Dogs"

expect outcome_of("Mill is within a mile of Mill Lane")
  == "Mill is within 1 mile of Mill Lane by road"

test "a claim needs two places that are on the map" {
  expect outcome_of(each("", "Bath is north of Hall")).starts_with("Begin with a place on the map")
  expect outcome_of(each("Hall is", "Hall is north of Bath")).starts_with("Name another place")
  expect outcome_of("Hall is north of the hall") == "A claim needs two different places."
}

test "a saved name that has a no-break space is found, unless another looks just like it" {
  var county = valley()
  put(edit county, "Old\u{a0}Mill", miles(9, 9))
  expect read_statement(county, "Old Mill is north of Hall").subject
    == id_of(county, "Old\u{a0}Mill")

  put(edit county, "Old Mill", miles(8, 8))
  typed = each("Old Mill is north of Hall", "Hall is north of Old\u{a0}Mill")
  expect read_statement(county, typed) fails Mistake {
    message: "Two places have that name. Rename one of them.",
  }
}

test "a claim reads back as it's shown, so editing one doesn't change it" (relation: Relation) {
  county = valley()
  statement = Statement { subject: id_of(county, "Hall"), relation, other: id_of(county, "Mill") }
  expect read_statement(county, sentence(county, statement)) == statement
}

test "a statement about a place of any name reads back as it's shown" (name: places.Name) {
  var county = County.new()
  put(edit county, "Larkrise", miles(0, 0))
  put(edit county, name, miles(1, 0)) catch _ { return }  // It's Larkrise again.
  (subject, other) = each((name, "Larkrise"), ("Larkrise", name))
  statement = Statement {
    subject: id_of(county, subject),
    relation: Relation { direction: :north },
    other: id_of(county, other),
  }

  expect read_statement(county, sentence(county, statement)) == statement
}

fn explained(book: Int, typed: Str) -> Text {
  var county = valley()
  samples.say(edit county, book, typed)
  on_the_map(county, checks.findings(county)[0])
}

expect explained(3, "Hall is an hour's ride from Mill")
  == "On the map it's 2 hours, by way of Ashby, Bridge."

expect explained(2, "Hall is 5 miles from Mill") == "No road between them is open in that book."
expect explained(2, "Hall is 5 miles south of Mill") == "On the map it's 10 miles, north-east."

// Journeys.

test "a journey is read with every kind of stage and halt" {
  expect outcome_of("""
    leave the mill at 16:30, WALK to Ashby, wait for half an hour, ride to Hall, wait until
    midnight, wait an hour and a half, gallop to Ashby drive to Mill, go to Hall by cart, go to
    Mill by carriage, go to Ashby by coach, arrive by 6 a.m.
    """)
    == """
      Leave Mill at 4:30 pm, walk to Ashby, wait 30 minutes, ride to Hall, wait until
      midnight, wait 1 hour 30 minutes, gallop to Ashby, drive to Mill, go to Hall by cart, drive to
      Mill, go to Ashby by coach, arrive by 6 am
      """.replace("\n", " ")
}

test "each stage is across country only if it says so" {
  expect outcome_of("""
    leave the mill at noon, Walk Across Country to Ashby, ride to Hall, ride across country to the
    Mill gallop across country to Ashby, walk to Mill, arrive by 9 pm
    """)
    == """
      Leave Mill at noon, walk across country to Ashby, ride to Hall, ride across country to
      Mill, gallop across country to Ashby, walk to Mill, arrive by 9 pm
      """.replace("\n", " ")
}

test "each time in a journey is the first such time after the one before" {
  journey = read_journey(valley(), """
    Leave Mill at 9 pm, walk to Ashby, wait 2 hours, wait until 7 am, wait until 7 am,
    walk to Hall, arrive by 6:59 am
    """)
  expect journey.tasks().filter_map(task => if task is :appointment(_, due) { due } else { none })
    == [31 * 60, 55 * 60, 79 * 60 - 1]
}

fn from_the_mill(steps: Str, end: Str = "arrive by 6 am") -> Text {
  "Leave Mill at 4 am, {steps}, {end}"
}

test "a journey that's refused is told what's wrong" {
  for (middle, reason) in [
    ("", "needs a stage"),
    ("wait 5 minutes, ride to Hall", "between two stages"),
    ("ride to Hall, wait until 5 am", "between two stages"),
    ("ride to Hall, wait 5 minutes, walk to the Hall", "already at Hall"),
    ("ride to Long Acre", "no place called Long Acre on"),
    ("ride to", "A place is missing"),
    ("trot to Hall", "understand \"trot\""),
    ("ride to Hall Farm", "understand \"Farm\""),
    ("go to Hall", "Say how they go"),
    ("go across country to Hall by coach", "on foot or on a horse"),
    ("go across country to Hall by carriage", "on foot or on a horse"),
    ("ride across country to Mill", "already at Mill"),
    ("ride across country to Hall, wait 5 minutes", "between two stages"),
    ("{"ride across country to Hall, ride to Mill, ".repeat(6)}ride to Hall", "twelve stages"),
    ("ride to Hall, wait 0 minutes, ride to Mill", "from one minute"),
    ("ride to Hall, wait until dusk, ride to Mill", "When is dusk?"),
  ] {
    expect outcome_of(from_the_mill(middle)).contains(reason)
  }

  for halt in ["", "10", "half a day", "2 miles", "10-20 minutes", "at least an hour"] {
    expect outcome_of(from_the_mill("ride to Hall, wait {halt}, ride to Mill"))
      .contains("in minutes or hours")
  }

  expect outcome_of(from_the_mill("ride to Hall", "arrive by 6 am on Monday"))
    .contains("understand \"on\"")
  expect outcome_of(from_the_mill("ride to Hall", "arrive by")).contains("A time is missing")
  expect outcome_of("Leave Mill, ride to Hall, arrive by noon")
    == "Say when it starts, as in: Leave Ashby at 4:30 am."
}

test "twelve stages are allowed, and halts that leave no time at all" {
  longest = from_the_mill(List.filled(6, Text("ride to Hall, ride to Mill")).join(", "))
  expect outcome_of(longest) == longest
  for (halts, is_late) in [
    ("wait 2 hours", false),
    ("wait 1 hour, wait 61 minutes", true),
    ("wait 1 hour, wait until 5 am, wait 1 hour", false),
    ("wait 61 minutes, wait until 5 am", true),
    ("wait until 5 am, wait 61 minutes", true),
  ] {
    typed = from_the_mill("ride to Hall, {halts}, ride to Mill")
    outcome = outcome_of(typed)
    expect if is_late { outcome.contains("halts alone") } else { outcome == typed }
  }
}

test "a journey reads back as it's shown, whatever words are in its places' names" (
  sketched: samples.SketchedJourney,
) {
  var county = County.new()
  for at, name in each(
    ["Ash", "Ash Ride", "Ash Wait", "Ash at Noon", "Ash by Cart", "Ash, Walk Mill"],
    ["The", "Ride", "Leave", "Arrive By", "St. Mary at the Mill", "6 am"],
  ) {
    samples.put(edit county, name, samples.miles(at, 0))
  }

  journey = sketched.journey(county)
  if not journey.is_late_by_halts_alone() {
    expect read_journey(county, journey_text(county, journey)) == journey
  }
}

const journey_words: [Str] = [
  "leave",
  "mill",
  "hall",
  "at",
  "6",
  "am",
  "noon",
  "ride to",
  "go to",
  "by",
  "cart",
  "wait",
  "until",
  "ride across country to",
  "across",
  "hours",
  "arrive",
  "the",
  ",",
  "¨",
]

test "any run of a journey's words is read or refused" (picks: List<u8>, has_start: Bool) {
  words = picks.map(pick => journey_words[pick % journey_words.size]).join(" ")
  start = if has_start { "Leave Mill at noon" } else { "" }
  _ = read_journey(valley(), "{start} {words}") catch _ { return }
}

// Means of travel.

// Each one as she's asked about it, and then its other wordings. This is written out apart from
// the program's table, so that it can check that.
const wordings: [[Str]] = [
  ["on foot", "walk"],
  ["by cart", "by wagon"],
  ["by carriage", "drive", "carriage ride"],
  ["on horseback", "ride", "by horse"],
  ["by mail coach", "by coach"],
  ["at a gallop", "gallop", "hard ride"],
]

test "any two wordings of a means of travel in a statement are read as one, or else asked about" {
  (first, second) = (each(wordings), each(wordings))
  for amount in ["2 hours", "5 miles", "5 miles north"] {
    said_once = outcome_of("Hall is {amount} from Mill {first[0]}")
    expect said_once.starts_with("Hall is about")
    for road in ["", "by road"] {
      for before in first {
        for after in second {
          typed = "Hall is {amount} {before} from Mill {road} {after}"
          expect outcome_of(typed)
            == if first == second {
              said_once
            } else {
              "Is that {first[0]} or {second[0]}? Say which."
            }
        }
      }
    }
  }
}

test "a stage's means of travel can be given again, and a different one is asked about" {
  (verb, meant) = each(
    ("walk", "on foot"),
    ("ride", "on horseback"),
    ("gallop", "at a gallop"),
    ("drive", "by carriage"),
  )
  again = each(wordings)[0]
  for stage in ["{verb} to Hall", "{verb} across country to Hall"] {
    if stage == "drive across country to Hall" { continue }
    plain = "Leave Mill at noon, {stage}, arrive by 6 pm"
    expect outcome_of(plain.replace("Hall", "Hall {again}"))
      == if again == meant { plain } else { "Is that {meant} or {again}? Say which." }
    expect outcome_of(plain.replace("Hall", "Hall by road"))
      == if stage.contains("across") {
        "Is that across country or by road? Say which."
      } else {
        plain
      }
  }
}

expect outcome_of("Leave Mill at noon, go to Hall by road by cart by cart, arrive by 6 pm")
  == "Leave Mill at noon, go to Hall by cart, arrive by 6 pm"

test "the crow's flight goes with no road or means of travel, and only miles can take it" {
  expect outcome_of("Hall is 5 miles by road from Mill as the crow flies")
    == "Is that by road or as the crow flies? Say which."
  expect outcome_of("Hall is an hour's ride from Mill as the crow flies")
    == "Is that on horseback or as the crow flies? Say which. Only miles can be as the crow flies."
}

// What a refusal quotes and advises.

// Between them, these have every kind of clause, and phrases of up to four words.
const good_sentences: [Str] = [
  "Hall is no more than three quarters of an hour from the Mill at a gallop",
  "Hall is at least a quarter of a mile to the north of Ashby as the crow flies",
  "Hall is less than an hour and a half from Ashby by mail coach",
  "Leave Mill at noon, ride to Ashby, wait half an hour, walk across country to the Mill, arrive by midnight",
  "Leave Mill at noon, go to Ashby by cart, wait until midnight, drive to Hall, gallop to Mill, arrive by noon",
]

// A later place can't draw the blame away from the first fault.
test "whatever a refusal quotes begins with the first word that's wrong, wherever that is" {
  words = each(good_sentences).words().list()
  (stray, ending) = (each("zig", "zig-zag", "-"), each("", "by way of the Bridge"))
  var quoted = 0
  for at in 0..=words.size {
    for replaced in 0..=min(1, words.size - at) {
      // A dash beside a direction isn't wrong, as in "north - east".
      if stray == "-" and [at - 1, at + replaced].any(i => words.get(i) == "north") { continue }

      typed = "{words[..at].join(" ")} {stray} {words[at + replaced..].join(" ")} {ending}"
      quote = outcome_of(typed).strip_prefix("I don't understand \"") else continue
      expect (typed, quote.first_bytes(stray.size + 1)) == (typed, "{stray}\"")
      quoted += 1
    }
  }

  expect quoted >= 10
}

test "a refusal's advice fits what went wrong" {
  for (typed, told) in [
    ("Hall is 5 miles from the Grange by way of Mill", "\"grange\" there. Name a place"),
    ("Hall is half of a mile from Mill", "\"of\" there."),
    ("Hall is 5 miles on from Mill by road", "\"on\" there."),
    ("Hall is 5 miles from Mill as the crow", "\"as\" there."),
    ("Hall is 5 miles from Mill by way of Hall", "\"way\" there."),
    ("Hall is north of Mill and east of Ashby", "Make it two claims."),
    ("Hall is Leave Mill at noon, ride from Ashby", "Ctrl-U clears the line."),
    ("Leave Mill at noon, ride to Hall, arrive at 6 pm", "\"at\" there. Say when it has to end"),
    ("Leave Mill at noon, walk over to Hall", "Say walk to a place, or walk across country to it."),
    ("Leave Mill at noon, ride to Hall, wait an hour at the Hall", "\"at\" there."),
    ("Leave Mill at noon, ride", "Say ride to a place"),
    ("Leave Mill at noon, go to Hall on horseback", "say ride to Hall."),
    ("Leave Mill at noon, go across country to Hall at a gallop", "say gallop across country to"),
  ] {
    expect (typed, outcome_of(typed).contains(told)) == (typed, true)
  }
}
