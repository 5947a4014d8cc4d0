// Claims as sentences, such as "The Hall is an hour's ride from Ashby", both read and written.
must only panic explicitly

part itineraries

import ./checks { Finding }
import ./claims { Saying, Statement }
import ./clock { ClockTime, clock_text, moment_text, read_clock_time }
import ./county { County }
import ./geometry { Point, yards_between }
import ./journeys { Flaw, Journey, Stage, Step, flaw_in }
import ./mistakes { Mistake, ask_which }
import ./phrases { first_wrong_word, not_understood, read_halt, read_relation, two_claims }
import ./places { PlaceId, as_typed, exact_words, key_words, plain_word, plain_words }
import ./relations { Direction, Distance, Facts, Measure, Relation }
import ./routes { Route }
import ./timetables { Call, Timetable }
import ./travel { OffRoad, Speeds, Travel }

// A place that a sentence names. `end` is the position of the word after its name.
data Mention { id: PlaceId, end: Size }

// A sentence that begins with "Leave" is a journey, unless it's about a place such as Leave Hall.
pub fn read_saying(county: County, typed: Str) -> Saying {
  words = plain_words(as_typed(typed))
  if words.first() == "leave" and subject_of(county, words) is none {
    :journey(read_journey(county, typed))
  } else {
    :statement(read_statement(county, typed))
  }
}

fn subject_of(county: County, words: [Text]) -> Mention? {
  subjects = mentions(county, words, 0).filter(mention => words.get(mention.end) == "is")
  subjects.max_by(mention => mention.end)
}

pub fn read_statement(county: County, typed: Str) -> Statement {
  exact = exact_words(as_typed(typed))
  words = exact.map(word => plain_word(word))
  subject = subject_of(county, words) else fail Mistake {
    message: "Begin with a place on the map, as in: Ashby is north of the Mill.",
  }

  start = subject.end + 1
  if words.get(start) == "leave" {
    fail Mistake { message: "A journey begins with \"Leave\". Ctrl-U clears the line." }
  }

  var others = List<(Size, Mention)>()
  for at in start..words.size {
    invariant every (preposition, mention) in others {
      start <= preposition < words.size and mention.end <= words.size
    }

    if words[at] is "of" | "from" {
      others.extend(mentions(county, words, at + 1).map(mention => (at, mention)))
    }
  }

  // The place that makes sense of the most words wins, and then the longest name, so the Isle of
  // Dogs isn't taken for a place called Dogs.
  (preposition, other) = others.max_by(((at, mention)) => {
    (wrong_word(exact, start, at, mention) else words.size, mention.end - at)
  }) else fail Mistake { message: "Name another place on the map, after \"of\" or \"from\"." }

  if wrong_word(exact, start, preposition, other) is some(at) {
    if others.any(((later, _)) => later == at) { fail two_claims() }

    fail if at < preposition { before_the_place(exact[at..]) } else { not_understood(exact[at..]) }
  }

  if other.id == subject.id {
    fail Mistake { message: "A claim needs two different places." }
  }

  Statement {
    subject: subject.id,
    relation: read_relation(exact[start..preposition] + exact[other.end..]),
    other: other.id,
  }
}

// Returns the position of the first word that's wrong, if the one at `preposition` leads to that
// place.
fn wrong_word(words: [Text], start: Size, preposition: Size, other: Mention) -> Size? {
  proved require start <= preposition <= words.size, other.end <= words.size

  if first_wrong_word(words[start..preposition]) is some(at) { return start + at }
  other.end + try first_wrong_word(words[other.end..])
}

// An earlier "of" or "from" would have done if a place had come next, except in "half of a mile".
fn before_the_place(rest: [Text]) -> Mistake {
  advice = "Name a place that's on the map."
  match rest {
    ["of", "a" | "an", ..] => not_understood(rest)
    ["of" | "from", "the", ..] => not_understood(rest[2..], advice)
    ["of" | "from", ..] => not_understood(rest[1..], advice)
    else => not_understood(rest)
  }
}

// Returns each place whose name begins at this word, with or without "the".
fn mentions(county: County, words: [Text], at: Size) -> List<Mention> {
  proved require at <= words.size
  claim if succeeds {
    every mention in result { mention.end <= words.size }
  }

  found = county.places.filter_map((id, place) => {
    name = key_words(as_typed(place.name()))
    end = try [at + name.size + 1, at + name.size].first_where(end => {
      end <= words.size and key_words(words[at..end].join(" ")) == name
    })

    Mention { id, end }
  })

  // A file may have names that differ only in what can't be seen.
  if Set.of(found.map(mention => mention.end)).size < found.size {
    fail Mistake { message: "Two places have that name. Rename one of them." }
  }

  found
}

// Spells out all that the claim was taken to mean.
pub fn sentence(county: County, statement: Statement) -> Text {
  relation = statement.relation
  var parts: List<Text> = [county.place(statement.subject).name(), "is"]
  if relation.distance is some(distance) {
    parts.push("{bound_text(distance.bound)} {amount_text(distance.measure, distance.amount)}")
  }

  parts.push(match relation.direction {
    some(direction) => "{direction.words} of"
    none => if relation.distance?.bound == :at_most { "of" } else { "from" }
  })

  parts.push(county.place(statement.other).name())
  if relation.distance is some(distance) { parts.push(distance.measure.phrase()) }
  parts.join(" ")
}

pub fn claim_text(county: County, says: Saying) -> Text {
  match says {
    :statement(statement) => sentence(county, statement)
    :journey(journey) => journey_text(county, journey)
  }
}

table bound_text(bound: relations.Bound) -> Str {
  :about    => "about"
  :at_most  => "within"
  :at_least => "at least"
}

fn amount_text(measure: Measure, amount: Int) -> Text {
  if measure is not :travel(_) {
    return "{miles_text(amount)} {if amount == 100 { "mile" } else { "miles" }}"
  }

  minutes_text(amount)
}

fn minutes_text(amount: Int) -> Text {
  hours = (amount / 60).with_noun("hour", "hours")
  minutes = (amount % 60).with_noun("minute", "minutes")
  if amount < 60 { minutes } else if amount % 60 == 0 { hours } else { "{hours} {minutes}" }
}

type Miles = Decimal(2)

pub fn miles_text(hundredths: Int) -> Text {
  Miles.units(hundredths).text().without_trailing_zeros()
}

// With a word or two before it, this still fits on a row of 80 columns.
pub const too_short: Str = "too short for this map, where places are at least a quarter mile apart."

// Says what the map makes of a claim, to set beside what the chapter says.
pub fn on_the_map(county: County, finding: Finding) -> Text {
  match finding.evidence {
    :measured(relation, facts) => measurements(county, relation, facts, finding.route)
    :timed(timetable) => outcome(county, timetable)
  }
}

fn measurements(county: County, relation: Relation, facts: Facts, found: Route?) -> Text {
  var parts = List<Text>()
  if relation.distance is some(distance) {
    yards = facts.yards(distance.measure) else return "No road between them is open in that book."
    parts.push(amount_text(distance.measure, distance.measure.reading(yards, county.speeds)))
  }

  if relation.direction is not none { parts.push(bearing(facts.subject, facts.other).words) }

  if found is some(route) and route.stops.size > 2 {
    parts.push("by way of {names(county, route.stops[1..route.stops.size - 1])}")
  }

  "On the map it's {parts.join(", ")}."
}

pub fn names(county: County, ids: [PlaceId], separator: Str = ", ") -> Text {
  ids.map(id => county.place(id).details.name).join(separator)
}

pub fn describe_move(from: Point, to: Point) -> Text {
  hundredths = Measure.straight.reading(yards_between(from, to), Speeds {})
  "{amount_text(:straight, hundredths)} {bearing(to, from).words}"
}

// Returns the nearest of the eight directions.
fn bearing(subject: Point, other: Point) -> Direction {
  (east, north) = (subject.x - other.x, subject.y - other.y)
  nearest = Direction.all.max_by(direction => {
    F64(east * direction.x + north * direction.y)
      / F64(direction.x.abs() + direction.y.abs()).sqrt()
  })

  nearest else panic("there are eight directions")
}
