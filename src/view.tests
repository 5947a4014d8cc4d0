// These tests press keys, in a Session that runs the view with no terminal.
import json
import ./checks
import ./county { County }
import ./samples { sample_county, say, valley }
import ./series
import ./travel_table
import ./screen/desk {
  Desk, escape, far_right, right, sample_desk, sample_with_folly, sample_with_hours, to_the_folly,
  up,
}

test "? lists the keys" {
  var desk = Desk()
  desk.press("?")
  expect desk.shows("join it to a passing road") and desk.shows("Esc closes this")
  desk.press("p{escape}")
  expect desk.app.mode is :browsing and desk.app.form is none
}

test "the keys and the kinds of place fit in 80 columns" {
  var desk = Desk()
  expect desk.shows("o export")
  desk.press("p")
  expect desk.shows("crossing")
}

// A county with something of everything: a published book, and claims that hold and that don't.
fn busy_valley(has_journey: Bool = false) -> County {
  var county = valley()
  if has_journey {
    samples.give_hours(edit county, "Ferry", "noon-8 pm")
    say(edit county, 1, "Leave Ashby at 5 am, ride to Hall, walk to Bridge, arrive by 10 am")
    say(edit county, 3, "Leave Mill at 11 pm, ride to Hall, ride to Mill, arrive by 2 am")
  }

  say(edit county, 1, "Hall is an hour's ride east of Ashby")
  say(edit county, 2, "Mill is 2 miles north of Ashby")
  say(edit county, 3, "Mill is within 3 hours' walk of Hall")
  county.set_book(1, series.Book { is_published: true })
  county
}

test "whatever is pressed, locked places stay put and the list is up to date" (choices: [u8; 60]) {
  set_time_limit(120s)
  var desk = Desk(busy_valley(has_journey: each(false, true)))
  for choice in choices {
    before = copy desk.app.county
    events = desk.session.active_events().filter(event => event is not :key(:char('q'), _))
    desk.session.send_event(events[choice % events.size])
    desk.session.advance(search_pause)
    _ = desk.frame()

    county = desk.app.county
    for id, was in before.places {
      if was.is_locked { expect county.places.get(id)?.at == was.at }
    }

    if desk.app.mode is :browsing | :reviewing {
      expect desk.app.survey.findings == checks.listed(county)
    }
  }

  expect json.decode_saved<County>(json.encode(desk.app.county)) == desk.app.county
}

test "a screen of any size can be drawn" (columns: u8, rows: u8) {
  set_time_limit(120s)
  var desk = Desk(busy_valley(has_journey: each(false, true)), (Int(columns), Int(rows) / 4))
  for keys in ["nN ", "{up}{escape}\t", "\tc", "{escape}?", "?f", "{escape}z"] { desk.press(keys) }
}

test "the edge of the map stops the cursor, at any zoom" {
  var desk = Desk(busy_valley())
  desk.app.cursor = desk.position("Mill")
  desk.press(" {"-".repeat(9)}{far_right.repeat(9)}{up.repeat(20)}{"+".repeat(each(0, 9))} z")
  expect desk.position("Mill") == Point { x: 2000, y: 2000 }
}

test "the sample goes as the README says" {
  var desk = sample_desk()
  expect desk.shows("2 of 9 claims broken") and desk.shows("home by")
  desk.press("nn ")
  expect desk.shows("Dower House: ░░ fits its claims")
  desk.press("{right.repeat(3)} ")
  expect desk.shows("1 of 9 claims broken")
  desk.press("f")
  desk.wait_for_search()
  expect desk.shows("This map fits every claim.") and desk.shows("Move Little Hexley")
}

test "the README's claims are understood" {
  var county = sample_county()
  say(
    edit county,
    4,
    each(
      "Ashby is north of the Mill",
      "Ravenscourt is an hour's ride from Ashby",
      "The Swan is within 20 minutes' walk of Kings Bridge",
      "Saltmarsh is half a day from Ashby by carriage",
      "Dower House is 3 miles south-west of Ravenscourt",
      "The Mill is at least 5 miles from the Swan as the crow flies",
    ),
  )
}

test "a stage goes straight across country, and by the roads again if she drops those words" {
  var desk = sample_desk()
  ride = "Leave Little Hexley at 4:30 am, gallop across country to Larkrise Park, arrive by 5:15 am"
  expect desk.timetable(4, ride) == [
    "It arrives at 5:09 am, with 6 minutes to spare.",
    "4:30 am: leave Little Hexley, across country",
    "5:09 am: arrive at Larkrise Park",
  ]

  desk.reword("across country ", "")
  expect desk.selected_text()
    .ends_with("pass Ashby • 5:22 am: arrive at Larkrise Park • 7 minutes late for 5:15 am")
}

const night_walk = "Leave Dower House at 9 pm, walk across country to Ravenscourt, wait 10 minutes, ride to The Swan, arrive by midnight"

test "one journey can have both kinds of stage" {
  var desk = sample_desk()
  expect desk.timetable(4, night_walk) == [
    "It arrives at 11:41 pm, with 19 minutes to spare.",
    "9 pm: leave Dower House, across country",
    "10:53 pm: arrive at Ravenscourt",
    "10:53 pm: wait 10 minutes",
    "11:03 pm: leave Ravenscourt",
    "11:41 pm: arrive at The Swan",
  ]

  expect desk.selected_text().contains(night_walk)
  desk.reword("midnight", "11:30 pm")
  expect desk.selected_text().starts_with("✗")
    and desk.selected_text().contains("It's 11 minutes late at The Swan.")
}

test "going across country gives a place no road, but locks it like any stop" {
  var desk = sample_with_folly()
  before = copy desk.app.county
  expect desk.timetable(4, to_the_folly)[0] == "It arrives at 12:40 pm, with 20 minutes to spare."
  expect desk.app.county.roads == before.roads and not desk.is_locked("The Folly")
  rows = travel_table.to_csv(desk.app.county, 4)
  expect rows == travel_table.to_csv(before, 4) and rows.contains("The Folly,Ravenscourt,2,no road")

  desk.enter_claim(4, "The Folly is within an hour's walk of Ravenscourt")
  expect desk.shows("That's broken. No road between them is open in that book.")
  desk.enter_claim(1, to_the_folly)
  expect desk.is_locked("The Folly")
}

const over_the_river = "Leave Ashby at 4 am, ride across country to Ravenscourt, arrive by 9 am"

test "a river stops him across country, unless a stage ends at that book's bridge or ferry" {
  var desk = sample_with_hours()
  desk.enter_claim(each(1, 4), over_the_river)
  expect desk.shows(
    "That's broken. A river is in the way from Ashby to Ravenscourt across country."
  )

  by_ferry = over_the_river.replace("ride", "ride across country to Wend Ferry, ride")
  expect desk.timetable(1, by_ferry)[2..] == [
    "4:45 am: arrive at Wend Ferry",
    "4:45 am: leave Wend Ferry, across country",
    "4:45 am: wait at Wend Ferry for the ferry until 6 am",
    "6:45 am: arrive at Ravenscourt",
  ]

  desk.enter_claim(4, by_ferry)
  expect desk.shows("That's broken. A river is in the way from Wend Ferry to Ravenscourt")
  desk.enter_claim(4, by_ferry.replace("Wend Ferry", "Kings Bridge"))
  expect desk.shows("That holds.")
}

test "the list shows a stage across country as a straight line, and only while it's selected" {
  var desk = sample_desk()
  (in_the_fields, on_the_road, by_saltmarsh) =
    (Point { x: 20, y: -4 }, Point { x: 22, y: 12 }, Point { x: 32, y: -8 })
  desk.enter_claim(4, night_walk)
  expect not desk.has_color_at(in_the_fields, :cyan)
  desk.press("\t")
  expect desk.has_color_at(in_the_fields, :cyan) and desk.has_color_at(on_the_road, :cyan)
  expect not desk.has_color_at(by_saltmarsh, :cyan)

  desk.press("\t")
  desk.reword("across country ", "")
  desk.press("\t")
  expect desk.has_color_at(by_saltmarsh, :cyan) and not desk.has_color_at(in_the_fields, :cyan)
}

test "one that a river stops is drawn as a cut road is" {
  var desk = sample_desk()
  desk.enter_claim(4, "Leave the Mill at noon, ride across country to Saltmarsh, arrive by 9 pm")
  crosses = desk.frame().text().count("✕")
  desk.press("\t")
  expect desk.frame().text().count("✕") == crosses + 1
  expect desk.has_color_at(Point { x: 16, y: -23 }, :red)
}

const to_the_swan = "Leave the Mill at noon, ride across country to Kings Bridge, ride across country to the Swan, arrive by 6 pm"

test "a ride to a bridge holds if it meets the river 0.42 miles away, once the bridge is built" {
  back = "Leave the Swan at noon, ride across country to Kings Bridge, ride across country to the Mill, arrive by 6 pm"
  var desk = sample_desk()
  expect desk.timetable(4, to_the_swan) == [
    "It arrives at 1:55 pm, with 4 hours 5 minutes to spare.",
    "noon: leave The Mill, across country",
    "1:19 pm: arrive at Kings Bridge",
    "1:19 pm: leave Kings Bridge, across country",
    "1:55 pm: arrive at The Swan",
  ]

  returning = desk.timetable(4, back)
  expect returning.has("12:36 pm: arrive at Kings Bridge")
    and returning.last() == "1:55 pm: arrive at The Mill"

  desk.enter_claim(2, each(to_the_swan, back))
  expect desk.shows("That's broken. A river is in the way")
}

test "and a straight road there is open, in the checks and in the travel table" {
  var county = sample_county()
  samples.join(edit county, ["Mill", "Kings Bridge"])
  var desk = Desk(county)
  desk.enter_claim(4, "The Mill is within 80 minutes' ride of Kings Bridge")
  expect desk.shows("That holds. On the map it's 1 hour 19 minutes.")
  row = travel_table.to_csv(desk.app.county, 4)
    .lines()
    .first_where(line => line.contains("The Mill") and line.starts_with("Kings Bridge,"))
  expect row is some(found) and found.contains(",1h 19m,")
}

test "but a line that meets the river a mile from the bridge is still stopped" {
  var desk = sample_desk()
  desk.app.cursor = samples.miles(-3, -5)
  desk.press("pThe Folly\r")
  desk.enter_claim(
    4,
    "Leave the Folly at noon, ride across country to Kings Bridge, arrive by 6 pm",
  )
  expect desk.shows("That's broken. A river is in the way from The Folly to Kings Bridge")
}
