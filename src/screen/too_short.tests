// Claims that allow less than the grid's quarter mile.
import /src/claims
import /src/county { County }
import /src/geometry { Point }
import /src/relations
import /src/samples { say }
import /src/sentences
import /src/series
import ./desk { Desk, escape, too_short }

// The Vicarage is some quarter miles north of the Church, by a straight road.
fn parish(quarters: Int) -> County {
  var county = County.new()
  samples.put(edit county, "The Church", Point { x: 0, y: 0 })
  samples.put(edit county, "The Vicarage", Point { x: 0, y: quarters })
  samples.join(edit county, ["Church", "Vicarage"])
  county
}

test "a claim that allows less than a quarter mile is broken, and called too short" {
  var county = parish(each(1, 4))
  if each(true, false) { county.remove_road(0) }

  var desk = Desk(county)
  amount = each("two minutes' walk", "within four minutes' walk", "0.19 miles")
  desk.enter_claim(1, "The Vicarage is {amount} from the Church")
  expect desk.shows("1 of 1 claim broken") and desk.shows(too_short)
  expect desk.panel_text().contains(too_short)
  desk.press("\t")
  expect desk.panel_text().contains(too_short)
}

test "a claim that allows a quarter mile, once that's rounded, holds" {
  var desk = Desk(parish(1))
  amount = each("4 minutes' walk", "0.2 miles", "at least two minutes' walk", "two minutes' ride")
  desk.enter_claim(1, "The Vicarage is {amount} from the Church")
  expect desk.shows("That holds.") and not desk.panel_text().contains("too short")
}

test "f fits the rest and says what's too short, which depends on the speeds" {
  var desk = Desk(parish(4))
  desk.enter_claim(1, "The Vicarage is two minutes' walk from the Church", chapter: 1)
  desk.enter_claim(1, "The Vicarage is 4 minutes' walk from the Church", chapter: 2)
  expect desk.shows("2 of 2 claims broken") and desk.shows("That's broken.")
  listed = desk.panel_text()
  (first, some(second)) = listed.cut_text("ch. 2") else panic("chapter 2 is listed")
  expect first.contains(too_short) and not second.contains("too short")

  desk.press("\tx\t")
  desk.enter_claim(1, "The Vicarage is south of the Church", chapter: 3)
  desk.press("f")
  desk.wait_for_search()
  expect desk.shows("1 of 2 claims broken") and desk.shows("✗ Book 1, ch. 1")
  expect desk.panel_text().contains(too_short) and not desk.panel_text().contains("other roads")

  desk.press("{escape}s\x157.5\r")
  expect desk.panel_text().contains("✗ Book 1, ch. 1")
  expect desk.panel_text().contains("On the map it's 8 minutes.")
  expect not desk.panel_text().contains("too short")
}

test "f doesn't tell her to unlock a place for a claim that's too short" {
  var county = parish(each(1, 4))
  say(edit county, 1, "The Vicarage is two minutes' walk from the Church")
  county.set_book(1, series.Book { is_published: true })

  var desk = Desk(county)
  desk.press("f")
  desk.wait_for_search()
  expect desk.shows("No fit was found.") and desk.panel_text().contains(too_short)
}

test "a claim that's too short can still contradict another" {
  var county = parish(4)
  say(edit county, 1, "The Vicarage is two minutes' walk from the Church")
  say(edit county, 1, "The Vicarage is an hour's walk from the Church")

  var desk = Desk(county)
  desk.press("f")
  expect desk.shows("No map can fit.") and desk.panel_text().contains(too_short)
}

type Few = Int where 1 <= it <= 30
type Pace = Int where 5 <= it <= 160

test "a claim is called too short just if a quarter mile is more than it allows" (
  distance_of: (relations.Bound, Few, relations.Measure),
  direction: relations.Direction?,
  pace: Pace,
  quarters: Few,
  has_road: Bool,
  is_published: Bool,
) {
  set_time_limit(120s)
  (bound, amount, measure) = distance_of
  var county = parish(quarters), speeds = copy county.speeds
  if measure is :travel(travel) { speeds.of(travel) = pace }
  county.set_speeds(speeds)
  if not has_road { county.remove_road(0) }
  county.set_book(1, series.Book { is_published })
  statement = claims.Statement {
    subject: samples.id_of(county, "Vicarage"),
    relation: relations.Relation {
      direction,
      distance: relations.Distance { bound, amount, measure },
    },
    other: samples.id_of(county, "Church"),
  }

  // A quarter mile is 25 hundredths, or a quarter of an hour at one mile an hour.
  figure = if measure is :travel(_) { (15.0 / (F64(pace) / 10.0)).round() } else { 25.0 }
  is_too_short = match bound {
    :about => figure > 1.25 * F64(amount)
    :at_most => figure > F64(amount)
    :at_least => false
  }

  var desk = Desk(county)
  desk.enter_claim(1, sentences.sentence(county, statement))
  expect desk.app.county.claims.size == 1 and desk.shows(too_short) == is_too_short
  expect desk.panel_text().contains(too_short) == is_too_short
  if not is_too_short { return }

  // f doesn't send her after roads, and only a direction can be a reason to unlock anything.
  desk.press("f")
  desk.wait_for_search()
  expect desk.panel_text().contains(too_short) and not desk.panel_text().contains("other roads")
  is_misplaced = is_published and direction is not none and direction != :north
  expect desk.shows("No map can fit.") == is_misplaced
}
